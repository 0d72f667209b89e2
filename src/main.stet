import cli
import io
import sockets
import tasks
import ./lab
import ./results { Results }
import ./tray

type Speed = Int where it >= 1

// Shares a night on several simulated X-ray instruments among a tray of powder samples.
data Options {
  tray_file: cli.File,
  out: cli.File,  // a new or empty folder for the results
  seed: Int = 1,  // the same seed gives the same night
  speed: Speed?,  // pass the night N times faster than real time, instead of at once
}

Options is cli.Cli { tray_file as "TRAY", out as "--out FOLDER" }

const bad_input: u8 = 2
const output_lost: u8 = 3

const result_names: List<Text> = ["patterns", "peaks.csv", "targets.csv", "scans.csv", "report.txt"]

// A folder that no other night can use. It's held open, since by morning its name may be another's.
type OwnFolder { folder: io.Folder, _lock: io.Lock }

fn OwnFolder.new(path: Path) -> OwnFolder {
  folder = io.Folder.open_or_create(path)
  lock = folder.lock(0s)
  OwnFolder { folder, _lock: lock }
}

// Another night's patterns must never be mistaken for this one's, so the folder has to be empty.
fn reserve(path: Path) -> OwnFolder {
  own = OwnFolder(path)
  if not own.folder.list_names().is_empty() { fail io.error(path, :not_empty) }

  // Morning would be too late to find out that nothing can be saved here.
  own.folder.save_new("write-test", "test")
  own.folder.remove("write-test")
  own
}

data FolderTaken {}

// The report goes last, so a folder that has one is complete.
fn OwnFolder.save(self, results: Results) {
  if @folder.list_names().any(name => result_names.has(name)) { fail FolderTaken {} }

  @folder.make_folders("patterns")
  for file in results.patterns { @folder.save_new("patterns/{file.name}", file.contents) }
  @folder.save_new("peaks.csv", results.peaks_csv)
  if results.targets_csv is some(text) { @folder.save_new("targets.csv", text) }
  @folder.save_new("scans.csv", results.scans_csv)
  @folder.save_new("report.txt", results.report)
}

// If the night's folder has been removed, its name is used again, unless another night has taken
// it.
fn save(own: OwnFolder, path: Path, results: Results) {
  own.save(results) catch io.Error { reason: :missing, .. } {
    again = OwnFolder(path) catch io.Error { reason: :busy, .. } { fail FolderTaken {} }
    again.save(results)
  }
}

// If a failure left `until_signal` after a signal, the signal would hide the exit code.
type Ending = saved(report: Text) | lost(io.Error) | folder_taken

fn main() -> u8 {
  options = cli.read<Options>("peaks") catch e { return cli.report(e) }
  path = options.out.path()
  tonight = tray.parse(io.read(options.tray_file.path())) catch e {
    return io.report(bad_input, "peaks: {e}")
  }

  folder = reserve(path) catch e { return io.report(bad_input, "peaks: {e}") }

  // A signal ends the night early, and what has been counted so far is still saved. The save is
  // inside too, so that only a second Ctrl-C can cut it short.
  (ending, received) = sockets.until_signal([:int, :term, :hup], forever, () => {
    found = results.of(lab.run(tonight, options.seed, options.speed))
    tasks.uncanceled(forever, () => save(folder, path, found)) catch e {
      return match e {
        io.Error(reason) => Ending.lost(reason)
        FolderTaken(_) => Ending.folder_taken
      }
    }

    Ending.saved(found.report)
  })

  report = match ending {
    :saved(text) => text
    :lost(e) => return io.report(output_lost, "peaks: the results are incomplete: {e}")
    :folder_taken => return io.report(
      output_lost,
      "peaks: the results weren't saved, because another night has taken their folder",
    )
  }

  io.write_stdout(report) catch e {
    return io.report(output_lost, "peaks: the report was saved, but not printed: {e}")
  }

  if received is some(signal) { Signals.exit_with_signal(signal) }
  0
}
