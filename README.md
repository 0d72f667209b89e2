# Count Until the Peaks Show

Shares a night on several simulated X-ray instruments among powder samples. See SPEC.md.
