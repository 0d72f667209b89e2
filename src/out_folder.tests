// Whole nights are saved by the tests in main.tests.
import file_details
import system { FakeDisk }

test "a folder that can't be written to is refused before the night is spent"
    with Fs, Disk, FileInfo, FileControl = FakeDisk.new() {
  file_details.make_folder("out", 0o555)
  expect reserve("out") fails io.Error { reason: :denied, .. }
}
