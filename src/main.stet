import cli
import io
import sockets
import tasks
import ./lab
import ./results { Results }
import ./tray

type Speed = Int where it >= 1

// Shares a night on several simulated X-ray instruments among a tray of powder samples.
data Options {
  tray_file: cli.File,
  out: cli.File,  // a new or empty folder for the results
  seed: Int = 1,  // the same seed gives the same night
  speed: Speed?,  // pass the night N times faster than real time, instead of at once
}

Options is cli.Cli { tray_file as "TRAY", out as "--out FOLDER" }

const bad_input: u8 = 2
const output_lost: u8 = 3

// Another night's patterns must never be mistaken for this one's, so the folder has to be empty,
// and is locked until the results are in it.
fn reserve(folder: Path) -> io.Lock {
  io.make_folders(folder)
  lock = io.lock("{folder}/", 0s)
  if not io.list_names(folder).is_empty() { fail io.error(folder, :not_empty) }

  // Morning would be too late to find out that nothing can be saved here.
  io.save("{folder}/write-test", "test")
  io.remove("{folder}/write-test")
  lock
}

// The report goes last, so a folder that has one is complete.
fn save(folder: Path, results: Results) {
  io.make_folders("{folder}/patterns")
  for file in results.patterns { io.save("{folder}/patterns/{file.name}", file.contents) }
  io.save("{folder}/peaks.csv", results.peaks_csv)
  if results.targets_csv is some(text) { io.save("{folder}/targets.csv", text) }
  io.save("{folder}/scans.csv", results.scans_csv)
  io.save("{folder}/report.txt", results.report)
}

// If a failure left `until_signal` after a signal, the signal would hide the exit code.
type Ending = saved(report: Text) | lost(io.Error)

fn main() -> u8 {
  options = cli.read<Options>("peaks") catch e { return cli.report(e) }
  folder = options.out.path()
  tonight = tray.parse(io.read(options.tray_file.path())) catch e {
    return io.report(bad_input, "peaks: {e}")
  }

  _lock = reserve(folder) catch e { return io.report(bad_input, "peaks: {e}") }

  // A signal ends the night early, and what has been counted so far is still saved. The save is
  // inside too, so that only a second Ctrl-C can cut it short.
  (ending, received) = sockets.until_signal([:int, :term, :hup], forever, () => {
    found = results.of(lab.run(tonight, options.seed, options.speed))
    tasks.uncanceled(forever, () => save(folder, found)) catch e { return Ending.lost(e) }
    Ending.saved(found.report)
  })

  report = match ending {
    :saved(text) => text
    :lost(e) => return io.report(output_lost, "peaks: the results are incomplete: {e}")
  }

  io.write_stdout(report) catch e {
    return io.report(output_lost, "peaks: the report was saved, but not printed: {e}")
  }

  if received is some(signal) { Signals.exit_with_signal(signal) }
  0
}
