// The command itself, which reads a tray, runs the night and saves its results.
import cli
import io
import sockets
import tasks
import ./lab
import ./out_folder { SaveError }
import ./results
import ./tray

type Speed = Int where it >= 1

// Shares a night on several simulated X-ray instruments among a tray of powder samples.
data Options {
  tray_file: cli.File,
  out: cli.File,  // a new or empty folder for the results
  seed: Int = 1,  // the same seed gives the same night
  speed: Speed?,  // pass the night N times faster than real time, instead of at once
}

Options is cli.Cli { tray_file as "TRAY", out as "--out FOLDER" }

const bad_input: u8 = 2
const output_lost: u8 = 3

fn main() -> u8 {
  options = cli.read<Options>("peaks") catch e { return cli.report(e) }
  tonight = tray.parse(io.read(options.tray_file.path())) catch e {
    return io.report(bad_input, "peaks: {e}")
  }

  folder = out_folder.reserve(options.out.path()) catch e {
    return io.report(bad_input, "peaks: {e}")
  }

  // A signal ends the night early, and what has been counted so far is still saved. The save is
  // inside too, so that only a second Ctrl-C can cut it short. Its failure is caught inside, or a
  // signal would hide the exit code.
  var failure: SaveError? = none
  (report, received) = sockets.until_signal([:int, :term, :hup], forever, () => {
    found = results.of(lab.run(tonight, options.seed, options.speed))
    tasks.uncanceled(forever, () => folder.save(found)) catch e { failure = e }
    found.report
  })

  if failure is some(e) { return io.report(output_lost, "peaks: {e}") }

  io.write_stdout(report) catch e {
    return io.report(output_lost, "peaks: the report was saved, but not printed: {e}")
  }

  if received is some(signal) { Signals.exit_with_signal(signal) }
  0
}
