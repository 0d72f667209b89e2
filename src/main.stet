import cli
import io
import ./tray

// Shares a night on several simulated X-ray instruments among a tray of powder samples.
data Options { tray_file: cli.File }

Options is cli.Cli { tray_file as "TRAY" }

fn main() -> u8 {
  options = cli.read<Options>("peaks") catch e { return cli.report(e) }
  tonight = tray.parse(io.read(options.tray_file.path())) catch e {
    return io.report(2, "peaks: {e}")
  }

  Console.print("{tonight.samples.size} samples, {tonight.instruments.size} instruments")
  0
}
