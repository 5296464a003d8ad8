// These tests run the real main on a simulated machine.
import server/scenarios { CommandResult, run_command, write_file }
import ./samples

fn with_tool(scene: fn()) {
  scenarios.run(main, autostart: false, files: [("nowruz", samples.nowruz_text)], scene)
}

fn refused(exit_code: u8, message: Str) -> CommandResult {
  CommandResult { exit_code, stderr: "ballcal: {message}\n" }
}

const expected_plan: Str = embed "../test/expected/plan.txt"

test "the sample's plan" with scenarios {
  with_tool(() => {
    expect run_command("plan nowruz") == CommandResult { stdout: expected_plan }
  })
}

test "a design that can't be read" with scenarios {
  with_tool(() => {
    expect run_command("plan x") == refused(2, "\"x\": no such file or folder")
    write_file("x", "month A 3\nballs many")
    expect run_command("plan x") == refused(2, "x:2: balls takes a number from 1 to 65535")
    write_file("x", "")
    expect run_command("plan x") == refused(2, "x: there's no month line")
  })
}
