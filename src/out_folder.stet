// The folder that a night's results are saved in. A night never overwrites another's results, or
// mixes its own with them.
import io
import ./results { Results }

// What a night saves, in order. The report goes last, so a folder that has one is complete.
table Entry | path: Str {
  patterns  | "patterns"
  peaks     | "peaks.csv"
  targets   | "targets.csv"
  scans     | "scans.csv"
  report    | "report.txt"
}

// A folder that no other night can use. It's held open, since by morning `path` may be another's.
pub type OutFolder { path: Path, folder: io.Folder, _lock: io.Lock }

pub type SaveError = taken | incomplete(io.Error)

SaveError is Shown {
  fn text(self) -> LogLine {
    match self {
      :taken => "the results weren't saved, because another night has taken their folder"
      :incomplete(cause) => "the results are incomplete: {cause}"
    }
  }
}

// Another night's patterns must never be mistaken for this one's, so the folder has to be empty.
pub fn reserve(path: Path) -> OutFolder {
  out = open_locked(path)
  if not out.folder.list_names().is_empty() { fail io.error(path, :not_empty) }

  // Morning would be too late to find out that nothing can be saved here.
  out.folder.save_new("write-test", "test")
  out.folder.remove("write-test")
  out
}

fn open_locked(path: Path) -> OutFolder {
  folder = io.Folder.open_or_create(path)
  lock = folder.lock(0s)
  OutFolder { path, folder, _lock: lock }
}

pub fn OutFolder.save(self, results: Results) {
  @write_here_or_anew(results) catch io.Error(cause) { fail SaveError.incomplete(cause) }
}

// If the folder has been removed, its name is used again, unless another night has taken it.
fn OutFolder.write_here_or_anew(self, results: Results) {
  write_entries(@folder, results) catch io.Error { reason: :missing, .. } {
    again = open_locked(@path) catch io.Error { reason: :busy, .. } { fail SaveError.taken }
    write_entries(again.folder, results)
  }
}

fn write_entries(folder: io.Folder, results: Results) {
  if folder.list_names().any(name => Entry.all.any(entry => entry.path == name)) {
    fail SaveError.taken
  }

  for entry in Entry.all {
    match entry {
      :patterns => {
        folder.make_folders(entry.path)
        for file in results.patterns { folder.save_new("{entry.path}/{file.name}", file.contents) }
      }
      :peaks => folder.save_new(entry.path, results.peaks_csv)
      :targets => if results.targets_csv is some(text) { folder.save_new(entry.path, text) }
      :scans => folder.save_new(entry.path, results.scans_csv)
      :report => folder.save_new(entry.path, results.report)
    }
  }
}
