// Trays that get a message and no report.
import server/scenarios { CommandResult }
import ./fixtures { expect_result, quartz }
import /src/helpers { blank, instrument, looking_for }

test "a tray is refused if no instrument has all of a sample's targets in range" with scenarios {
  samples = [
    blank("glass"),
    blank("soapstone", looking_for([("talc", 9.35, 100), ("corundum", 1.374, 100)])),
  ]
  expect_result(480, [instrument("cu"), instrument("cobalt", "1.789")], samples, CommandResult {
    exit_code: 2,
    stderr: "peaks: no instrument that takes soapstone puts all of its targets at least 0.4° "
      + "inside the angles\n",
  })
}

test "a tray is refused if a sample has two targets of one name" with scenarios {
  glass = blank("glass", looking_for([("quartz", 3.343, 100), ("Quartz", 4.255, 100)]))
  expect_result(480, [instrument("cu")], [glass], CommandResult {
    exit_code: 2,
    stderr: "peaks: the name quartz is used twice\n",
  })
}

test "a tray is refused if urgent is neither true nor false" with scenarios {
  talc = blank("talc", `, "urgent": "yes"` + quartz(100))
  expect_result(480, [instrument("cu")], [talc], CommandResult {
    exit_code: 2,
    stderr: "peaks: \"samples[0].urgent\": must be true or false\n",
  })
}
