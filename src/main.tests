// Runs the real main on a simulated machine. The tests that do so are in end_to_end/, by subject.
import server/scenarios { CommandResult, run_command, write_file }
import ./end_to_end/samples { small, small_report }

pub fn with_tool(scene: fn()) { scenarios.run(main, autostart: false, scene) }

test "a plan that's exactly at the limit is accepted, from a file or standard input"
    with scenarios {
  with_tool(() => {
    write_file("study", small)
    expect run_command("study") == CommandResult { stdout: small_report }
    expect run_command("-", input: small) == CommandResult { stdout: small_report }
  })
}
