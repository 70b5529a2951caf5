// The tests of the whole command are in scenes/, with a file for each subject.
import server/scenarios { start_command, write_file }
import ./collars { standing }
import ./scenes/farm { british }

// Runs a scene, whose commands run the real main on a simulated machine.
pub fn with_tool(scene: fn()) { scenarios.run(main, autostart: false, scene) }

expect cow_of("in/2027.01.07/0412.bin") == "0412"
expect cow_of("Daisy") == "Daisy"
expect cow_of("12.1.bin") == "12.1"
expect cow_of("in/.bin") == ".bin"

test "a report that nobody receives is a failure" with scenarios {
  with_tool(() => {
    write_file("a.bin", standing(3))
    process = start_command("--history herd a.bin")
    process.close_output()
    expect process.wait_for_exit(1m) == 3
  })
}

test "a time that occurs twice is taken as the earlier" {
  local = zone.parse_posix(british) else panic("it's a valid rule")
  expect "{moment_of("2027-10-31 01:30", local)}" == "2027-10-31T00:30:00.000Z"
  expect "{moment_of("2027-10-31 02:00", local)}" == "2027-10-31T02:00:00.000Z"
}
