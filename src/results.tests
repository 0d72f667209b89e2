import ./helpers { instrument, looking_for, sample, tray_of, urgent }
import ./orders { Job, Outcome, Purpose, Report, Sweep }

fn Night.run(
  edit self,
  instrument: Size,
  sample: Size,
  purpose: Purpose,
  sweep: Sweep,
  take outcome: Outcome,
) {
  order = @start(Job { instrument, sample, purpose, sweep })
  @finish(Report { order, ended_at: order.due_at(@tray.instruments[instrument]), outcome })
}

// Sample a has one flat-topped peak at 21°, and b has two steps at each of two wavelengths.
fn short_night(asked_of_a: Int = 6, more: Str = "") -> Night {
  var night = Night.new(
    tray_of(
      60,
      [instrument("cu"), instrument("co", "1.789", `, "brightness": 50`)],
      [sample("a", asked_of_a, [], more), sample("b", 9, [], more)],
    )
  )
  whole = Sweep { first_step: 0, steps: 601, dwell_ms: 100 }
  night.run(
    0,
    0,
    :survey,
    whole,
    :complete(List.filled_by(601, step => Size(if 47 <= step <= 53 { 131 } else { 100 }))),
  )
  night.run(0, 1, :survey, whole, :jammed)
  night.run(0, 1, :survey, whole, :aborted([3, 4]))
  night.run(1, 1, :survey, whole, :aborted([5, 6]))
  night
}

test "the report says which requests were met" {
  expect of(short_night()).report == """
    sample  wavelength  peaks  hints  asked  weakest  scans  counting  request
    a       1.5406          1      0      6      6.4      1   0:01:00  met
    b       1.5406          0      0      9        -      1   0:00:00  not met: survey unfinished

    instrument  wavelength  scans  aborted  changes  jammed     busy  state
    cu          1.5406          2        1        3       1  0:09:15  in service
    co          1.789           1        1        1       0  0:03:05  in service

    Requests met: 1 of 2. Night used: 0:12:20 of 1:00:00.

    """
}

test "urgent samples add a last line to the report, and change nothing else" {
  (asked_of_a, met) = each((6, 1), (7, 0))
  plain = of(short_night(asked_of_a))
  expect of(short_night(asked_of_a, urgent))
    == Results { ..plain, report: "{plain.report}Urgent requests met: {met} of 2.\n" }
}

test "a peak that just misses its request isn't called clear, or the request met" {
  results = of(short_night(asked_of_a: 7))
  expect results.report.lines()[1]
    == "a       1.5406          1      0      7      6.4      1   0:01:00  not met: held for other surveys"
  expect results.report.contains("Requests met: 0 of 2.")
  expect results.peaks_csv.ends_with(",6.4,false\n")
}

test "each wavelength has its own pattern file" {
  patterns = of(short_night()).patterns
  expect patterns.map(file => file.name) == ["a-1.5406.csv", "b-1.5406.csv", "b-1.789.csv"]
  expect patterns[2].contents.lines()[..4]
    == ["angle,counts,ms,exposure", "20.00,5,100,5000", "20.02,6,100,5000", "20.04,0,0,0"]
  expect patterns[2].contents.ends_with("\n32.00,0,0,0\n")
}

test "peaks and scans are listed" {
  results = of(short_night())
  expect results.peaks_csv
    == "sample,wavelength,angle,spacing,clarity,is_clear\na,1.5406,21.00,4.227,6.4,true\n"
  expect results.scans_csv.lines()[2..4] == [
    "1,cu,b,survey,jammed,185100,370200,20.00,601,100,",
    "2,cu,b,survey,aborted,370200,555300,20.00,601,100,3 4",
  ]
}

test "a second look is listed as one, and counts in its sample's row" {
  var night = short_night()
  rest = Sweep { first_step: 2, steps: 599, dwell_ms: 100 }
  night.run(0, 1, :survey, rest, :complete(List.filled(599, Size(3))))
  night.run(0, 1, :second_look, night.rest_of_second_look(1), :aborted(List.filled(300, Size(3))))
  results = of(night)
  expect results.report.lines()[2]
    == "b       1.5406          0      0      9        -      3   0:01:30  not met: no peaks found"
  expect results.scans_csv.lines()[6].starts_with("5,cu,b,second-look,aborted,")
}

test "a sample's row leaves out a survey that was abandoned at another wavelength" {
  var night = short_night()
  rest = Sweep { first_step: 2, steps: 599, dwell_ms: 100 }
  night.run(0, 1, :survey, rest, :aborted(List.filled(300, Size(5))))
  night.run(1, 1, :survey, rest, :complete(List.filled(599, Size(5))))
  expect of(night).report.lines()[2]
    == "b       1.789           0      0      9        -      2   0:01:00  not met: no peaks found"
}

// The top of a is 310 a second above its background, and a line of height 1 would add 0.586.
test "targets are listed, with no measurements for an unfinished survey" {
  wanted = looking_for([("t0", 4.227, 10), ("t1", 3.5, 300), ("t2", 3.5, 200)])
  results = of(short_night(more: wanted))
  expect results.targets_csv == """
    sample,target,wavelength,angle,spacing,limit,height,ceiling,result
    a,t0,1.5406,21.00,4.227,10,528.6,842.1,present
    a,t1,1.5406,25.43,3.5,300,0.0,287.4,absent
    a,t2,1.5406,25.43,3.5,200,0.0,287.4,undecided
    b,t0,,,4.227,10,,,undecided
    b,t1,,,3.5,300,,,undecided
    b,t2,,,3.5,200,,,undecided

    """
}

test "a tray without targets has no file of them" { expect of(short_night()).targets_csv is none }

test "the highest ceiling that's below a limit is printed below it" {
  set_time_limit(120s)
  for limit in 1..=1_000_000 {
    expect tenths_text(F64.from_bits(F64(limit).bits() - 1)) == "{limit - 1}.9"
  }
}
