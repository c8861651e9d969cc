// These tests run the real main on a simulated machine.
import server/scenarios { CommandResult, run_command, write_file }

const lighthouse: [u8] = embed "../campaigns/lighthouse.txt"

fn on_machine(scene: fn()) {
  scenarios.run(main, autostart: false, files: [("lighthouse.txt", lighthouse)], scene)
}

fn failure(message: Str) -> CommandResult {
  CommandResult { exit_code: 1, stderr: "campaign: {message}\n" }
}

test "check counts what a file has, or says what's wrong with it" with scenarios {
  on_machine(() => {
    expect run_command("check lighthouse.txt")
      == CommandResult { stdout: "The Drowned Light has 3 decks, 3 envelopes and 18 cards.\n" }
    write_file("bad.txt", "campaign T\ndeck d\ndeck d\n")
    expect run_command("check bad.txt") == failure("line 3: that name is already taken")
    expect run_command("check x") == failure("\"x\": no such file or folder")
    expect run_command("check").exit_code == 2
  })
}
