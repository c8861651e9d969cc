// These tests run the real main on a simulated machine.
import server/scenarios { CommandResult, read_file_bytes, run_command, write_file }

const lighthouse: [u8] = embed "../campaigns/lighthouse.txt"

fn on_machine(scene: fn()) {
  scenarios.run(main, autostart: false, files: [("lighthouse.txt", lighthouse)], scene)
}

fn failure(message: Str) -> CommandResult {
  CommandResult { exit_code: 1, stderr: "campaign: {message}\n" }
}

test "check counts what a file has, or says what's wrong with it" with scenarios {
  on_machine(() => {
    expect run_command("check lighthouse.txt")
      == CommandResult { stdout: "The Drowned Light has 3 decks, 3 envelopes and 18 cards.\n" }
    write_file("bad.txt", "campaign T\ndeck d\ndeck d\n")
    expect run_command("check bad.txt") == failure("line 3: that name is already taken")
    expect run_command("check x") == failure("\"x\": no such file or folder")
    expect run_command("check").exit_code == 2
  })
}

test "new starts a campaign, but never over another" with scenarios {
  on_machine(() => {
    expect run_command("new lighthouse.txt game Ann Bo")
      == CommandResult { stdout: "The Drowned Light is shuffled and ready to play.\n" }
    saved = read_file_bytes("game/campaign.save")
    expect saved is not none
    expect run_command("new lighthouse.txt game Cy") == failure("\"game\" already has a campaign")
    expect read_file_bytes("game/campaign.save") == saved
    expect run_command("new lighthouse.txt other Ann ann")
      == failure("each player needs a one-word name of their own")
    expect run_command("new lighthouse.txt other").exit_code == 2
  })
}
