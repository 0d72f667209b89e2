// Trays that get a message and no report.
import server/scenarios { CommandResult, run_command }
import ./fixtures { quartz, whole_range, with_tray }
import /src/helpers { blank, instrument, looking_for, tray_json }

fn expect_refusal(instruments: [Text], samples: [Text], reason: Str) {
  with_tray(tray_json(480, instruments, samples, whole_range), () => {
    expect run_command("tray --out out")
      == CommandResult { exit_code: 2, stderr: "peaks: {reason}\n" }
  })
}

test "a tray is refused if no instrument has all of a sample's targets in range" with scenarios {
  samples = [
    blank("glass"),
    blank("soapstone", looking_for([("talc", 9.35, 100), ("corundum", 1.374, 100)])),
  ]
  reason =
    "no instrument that takes soapstone puts all of its targets at least 0.4° inside the angles"
  expect_refusal([instrument("cu"), instrument("cobalt", "1.789")], samples, reason)
}

test "a tray is refused if two samples' names differ only in case" with scenarios {
  expect_refusal(
    [instrument("cu")],
    [blank("glass"), blank("Glass")],
    "the name glass is used twice",
  )
}

test "a tray is refused if a sample has two targets of one name" with scenarios {
  glass = blank("glass", looking_for([("quartz", 3.343, 100), ("Quartz", 4.255, 100)]))
  expect_refusal([instrument("cu")], [glass], "the name quartz is used twice")
}

test "a tray is refused if urgent is neither true nor false" with scenarios {
  talc = blank("talc", `, "urgent": "yes"` + quartz(100))
  expect_refusal([instrument("cu")], [talc], "\"samples[0].urgent\": must be true or false")
}
