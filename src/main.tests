// The tests of the whole command are in scenes/, with a file for each subject.
import server/scenarios { start_command, write_file }
import ./collars { standing }

pub fn with_tool(scene: fn()) { scenarios.run(main, autostart: false, scene) }

test "a report that nobody receives is a failure" with scenarios {
  with_tool(() => {
    write_file("a.bin", standing(3))
    process = start_command("--history herd a.bin")
    process.close_output()
    expect process.wait_for_exit(1m) == 3
  })
}
