// These tests run the real main on a simulated machine.
import server/scenarios {
  CommandResult, read_file, run_command, set_disk_fault, start_command, wait, write_file,
}
import sim
import unix
import ./helpers { instrument, looking_for, play, sample, tray_json, urgent }
import ./results { Results }

// `hard` is extra fields for the sample whose request can't be met.
fn small_tray(hard: Str = "") -> Text {
  tray_json(
    60,
    [instrument("cu-1"), instrument("cu-2")],
    [
      sample("easy", 20, [(3.343, 500.0)], looking_for([("trace", 3.0, 500)])),
      sample("hard", 9000, [(3.343, 500.0)], hard),
    ],
  )
}

fn results_for(seed: Int, max_reports: Int? = none) -> Results {
  results.of(play(tray.parse(small_tray()), seed, max_reports))
}

fn other_tray() -> Text {
  tray_json(60, [instrument("cu")], [sample("other", 5, [(3.0, 900.0)])])
}

fn other_results() -> Results { results.of(play(tray.parse(other_tray()))) }

fn with_tool(scene: fn()) {
  scenarios.run(
    main,
    autostart: false,
    files: [("tray", small_tray().bytes), ("bad", "\{}".bytes)],
    scene,
  )
}

// Every file below the folder, with its contents.
fn files_in(folder: Path) -> List<(Text, Text)> {
  io
    .walk(folder, _ => true)
    .filter(entry => entry.stat.kind is :file)
    .map(entry => (entry.name, io.read_text(folder.inside(entry.name) else panic("it's inside"))))
    .sorted()
}

// What a folder should hold once this night is saved in it, beside any stray files.
fn files_of(night: Results, strays: [(Text, Text)] = []) -> List<(Text, Text)> {
  var files: List<(Text, Text)> = [
    ("peaks.csv", night.peaks_csv),
    ("scans.csv", night.scans_csv),
    ("report.txt", night.report),
  ]
  if night.targets_csv is some(text) { files.push(("targets.csv", text)) }
  for file in night.patterns { files.push(("patterns/{file.name}", file.contents)) }
  files.extend(strays)
  files.sorted()
}

type Fate = left | renamed | removed

fn Fate.befall_folder(self) {
  match self {
    :left => {}
    :renamed => io.rename("out", "earlier")
    :removed => io.remove_tree("out")
  }
}

// Starting a night

test "a night's results are saved, and its report is printed" with scenarios {
  with_tool(() => {
    expected = results_for(7)
    expect expected.report.contains("Requests met: 1 of 2.")
    expect run_command("tray --out out --seed 7") == CommandResult { stdout: expected.report }
    expect files_in("out") == files_of(expected)
  })
}

test "a tray that's missing or wrong ends with 2" with scenarios {
  with_tool(() => {
    expect run_command("x --out out")
      == CommandResult { exit_code: 2, stderr: "peaks: \"x\": no such file or folder\n" }
    expect run_command("bad --out out")
      == CommandResult { exit_code: 2, stderr: "peaks: \"night_minutes\": is needed\n" }
    expect run_command("tray --out out --speed 0").exit_code == 2
  })
}

test "a folder that has something in it is left alone" with scenarios {
  name = each("report.txt", "notes.txt")
  with_tool(() => {
    write_file("out/{name}", "last night")
    expect run_command("tray --out out")
      == CommandResult { exit_code: 2, stderr: "peaks: \"out\": the folder isn't empty\n" }
    expect read_file("out/{name}") == "last night"
  })
}

test "two nights can't share a folder" with scenarios {
  with_tool(() => {
    first = start_command("tray --out out --speed 60")
    wait(10s)
    expect run_command("tray --out out --seed 2").exit_code == 2
    expect first.wait_for_exit(2m) == 0
    expect files_in("out") == files_of(results_for(1))
  })
}

test "a night only begins if a file could be saved in its folder" with scenarios {
  fault: scenarios.DiskFault = each(:full, :error)
  is_there = each(false, true)
  with_tool(() => {
    if is_there {
      write_file("out/old", "")
      scenarios.remove_file("out/old")
    }

    set_disk_fault(fault)
    expect start_command("tray --out out --speed 1").wait_for_exit(1s) == 2
  })
}

// A folder that changes during the night

test "a moved or removed folder, or a stray file, doesn't cost the night" with scenarios {
  set_time_limit(120s)
  fate = each(Fate.all)
  strays: List<(Text, Text)> = each([], [("notes.txt", "mine")])
  with_tool(() => {
    first = start_command("tray --out out --speed 60")
    wait(10s)
    fate.befall_folder()
    for (name, text) in strays { write_file("out/{name}", text) }
    expect first.wait_for_exit(2m) == 0
    if fate is :renamed {
      expect files_in("earlier") == files_of(results_for(1))
    } else {
      expect files_in("out") == files_of(results_for(1), strays)
    }
  })
}

test "a night leaves the next one's folder alone, whether or not that has ended" with scenarios {
  set_time_limit(120s)
  fate = each(Fate.renamed, :removed)
  has_ended = each(true, false)
  with_tool(() => {
    write_file("other", other_tray())
    first = start_command("tray --out out --speed 60")
    wait(10s)
    fate.befall_folder()
    second = start_command(if has_ended { "other --out out" } else { "other --out out --speed 1" })
    expect first.wait_for_exit(2m) == if fate is :renamed { 0 } else { 3 }
    expect files_in("out") == if has_ended { files_of(other_results()) } else { [] }
    expect second.wait_for_exit(5m) == 0
    expect files_in("out") == files_of(other_results())
    if fate is :renamed { expect files_in("earlier") == files_of(results_for(1)) }
  })
}

test "a night doesn't save among results that were put in its folder" with scenarios {
  set_time_limit(120s)
  name = each("report.txt", "peaks.csv", "targets.csv", "scans.csv", "patterns/x-1.5406.csv")
  with_tool(() => {
    (result, _) = tasks.all(
      () => run_command("tray --out out --speed 600"),
      () => {
        _ = tasks.sleep(3s)
        write_file("out/{name}", "another night's")
      },
    )

    stderr = "peaks: the results weren't saved, because another night has taken their folder\n"
    expect result == CommandResult { exit_code: 3, stderr }
    expect files_in("out") == [(name, "another night's")]
  })
}

test "whenever its folder's name is taken, a night's results stay apart" with scenarios {
  set_time_limit(120s)
  fate = each(Fate.renamed, :removed)
  operation = each(1..=100)
  with_tool(() => {
    write_file("other", other_tray())
    io.make_folders("out")
    (first, second) = sim.pause_at_file_operation(
      operation,
      1m,
      () => run_command("tray --out out"),
      _ => {
        fate.befall_folder()
        run_command("other --out out")
      },
    )

    if operation == 100 { expect second is none }  // So no operation was left out.
    if second is none { return }

    expect second?.exit_code == 0 and files_in("out") == files_of(other_results())
    if fate is :renamed and first.exit_code != 2 {
      expect first.exit_code == 0 and files_in("earlier") == files_of(results_for(1))
    }
  })
}

// Disk faults

test "a full disk ends with 3, even after a signal" with scenarios {
  is_stopped = each(false, true)
  with_tool(() => {
    process = start_command("tray --out out --speed 60")
    wait(10s)
    set_disk_fault(:full)
    if is_stopped { process.signal(:term) }
    expect process.wait_for_exit(2m) == 3
    expect read_file("out/report.txt") is none
  })
}

test "whatever fails, a folder that has a report is complete" with scenarios {
  set_time_limit(120s)
  with_tool(() => {
    result = simulate(() => run_command("tray --out out"))
    if result.exit_code == 0 {
      expect files_in("out") == files_of(results_for(1))
    } else if read_file("out/report.txt") is not none {
      // One of the faults is a signal, which ends the night early.
      scans = read_file("out/scans.csv") else panic("the report is saved last")
      expect files_in("out") == files_of(results_for(1, scans.lines().size - 1))
    }
  })
}

// Signals

test "a signal ends the night, and what was counted is saved" with scenarios {
  with_tool(() => {
    process = start_command("tray --out out --speed 1")
    wait(190s)  // The surveys end after 185.1 s.
    process.signal(:int)
    expect process.wait_for_exit(1s) == 130
    expect read_file("out/scans.csv")?.lines().size == 3
    expect read_file("out/targets.csv")?.ends_with(",absent\n") == true
    expect read_file("out/report.txt")
        ?.contains("Night used: 0:03:05 of 1:00:00. It was stopped early.")
      == true
  })
}

test "a request that Ctrl-C cut short isn't told that time ran out" with scenarios {
  with_tool(() => {
    process = start_command("tray --out out --speed 1")
    wait(10m)
    process.signal(:int)
    expect process.wait_for_exit(1s) == 130
    rows = (read_file("out/report.txt") else panic("the night is saved")).lines()
    expect rows[1].ends_with("  met") and rows[2].ends_with("  not met: stopped early")
  })
}

test "the report counts the urgent requests after Ctrl-C too" with scenarios {
  with_tool(() => {
    write_file("tray", small_tray(hard: urgent))
    process = start_command("tray --out out --speed 1")
    wait(10m)
    process.signal(:int)
    expect process.wait_for_exit(1s) == 130
    report = read_file("out/report.txt") else panic("the night is saved")
    expect report.ends_with(" It was stopped early.\nUrgent requests met: 0 of 1.\n")
  })
}

test "Ctrl-C doesn't lose a night that's being saved" with scenarios {
  with_tool(() => {
    process = start_command("tray --out out --speed 60")
    wait(10s)
    set_disk_fault(:slow(1s))
    wait(52s)  // The night ends after 60 s.
    process.signal(:int)
    expect process.wait_for_exit(2m) == 130
    expect files_in("out") == files_of(results_for(1))
  })
}

// The night takes 60 s, and on this disk, saving it takes longer than a minute more.
test "whenever a signal comes, every scan that had ended is saved" with scenarios {
  set_time_limit(120s)
  signals: List<unix.SignalKind> = each([:int], [:term], [:hup], [:term, :term], [:int, :hup])
  seconds = each(2, 30, 59, 61, 75, 90, 120)
  with_tool(() => {
    process = start_command("tray --out out --speed 60")
    wait(1s)
    set_disk_fault(:slow(10s))
    wait(1s * (seconds - 1))
    for signal in signals {
      process.signal(signal)
      wait(3s)
    }

    expect process.wait_for_exit(10m) is some(code) and code > 128
    ended = play(tray.parse(small_tray())).ended.count(report => report.ended_at < seconds * 60_000)
    expect files_in("out") == files_of(results_for(1, ended))
  })
}
