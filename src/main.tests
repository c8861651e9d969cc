// These tests run the real main on a simulated machine. Those of check and new are here, and those
// of play are in scenes/, which share the helpers below.
import server/scenarios {
  CommandResult, HostProcess, becomes_true, read_file_bytes, run_command, write_file,
}

const lighthouse: [u8] = embed "../campaigns/lighthouse.txt"

pub fn on_machine(scene: fn()) {
  scenarios.run(main, autostart: false, files: [("lighthouse.txt", lighthouse)], scene)
}

// Starts a campaign for Ann and Bo from the publisher's file, in the folder "game".
pub fn with_game(file: Str, scene: fn()) {
  on_machine(() => {
    write_file("campaign.txt", file)
    expect run_command("new campaign.txt game Ann Bo")
      == CommandResult { stdout: "{title(file)} is shuffled and ready to play.\n" }
    scene()
  })
}

fn title(file: Str) -> Str { file.lines()[0].trim_prefix("campaign ") }

pub fn welcome(file: Str) -> Text { "{title(file)}. Type help for the commands.\n" }

pub const restart_banner = "You may have missed this. Type ok once everyone has read it.\n"

pub fn play(input: Str) -> Text {
  result = run_command("play game", input: input)
  expect result.exit_code == 0 and result.stderr == ""
  result.stdout
}

pub fn type_line(process: HostProcess, line: Str, expected: Str) {
  process.type_text("{line}\n")
  expect becomes_true(1s, () => process.stdout().contains(expected))
}

pub fn failure(message: Str) -> CommandResult {
  CommandResult { exit_code: 1, stderr: "campaign: {message}\n" }
}

test "check counts what a file has, or says what's wrong with it" with scenarios {
  on_machine(() => {
    expect run_command("check lighthouse.txt")
      == CommandResult { stdout: "The Drowned Light has 3 decks, 3 envelopes and 18 cards.\n" }
    write_file("bad.txt", "campaign T\ndeck d\ndeck d\n")
    expect run_command("check bad.txt") == failure("line 3: that name is already taken")
    expect run_command("check x") == failure("\"x\": no such file or folder")
    expect run_command("check").exit_code == 2
  })
}

test "check and new refuse a choice that can't be answered, and a repeated option" with scenarios {
  stuck = """
    campaign Stuck
    deck road
    card coin: Old Coin
    card ferry: The Ferryman
      > He holds out a hand.
      option pay needs coin: Pay him.
    card dog: A Dog
    """
  twice = """
    campaign Twice
    deck road
    card gate: A Toll Gate
      option wait: Sit down.
    card dog: A Dog
      option wait: Stand still.
      option WAIT: Keep standing.
    """
  command = each("check bad.txt", "new bad.txt game Ann")
  on_machine(() => {
    write_file("bad.txt", stuck)
    expect run_command(command) == failure("line 4: one of its options has to need nothing")
    write_file("bad.txt", twice)
    expect run_command(command) == failure("line 7: that name is already taken")
    expect read_file_bytes("game/campaign.save") is none
  })
}

test "check and new refuse a comment that runs into the next line" with scenarios {
  door = "campaign C\ndeck gear\ncard door: Door\noption knock: Knock.\n> Nobody comes.\n"
    + "# the bad one\roption force: Force it.\n> The butler did it.\n"
  command = each("check door.txt", "new door.txt game Ann")
  on_machine(() => {
    write_file("door.txt", door)
    expect run_command(command) == failure("line 6: the line has a control character")
    expect read_file_bytes("game/campaign.save") is none
  })
}

test "check and new refuse a soft hyphen in a card's name, but not elsewhere" with scenarios {
  lamp = "campaign C\ndeck gear\ncard rope: Rope\ncard lamp\u{ad}oil: Lamp Oil\n"
  fine = "campaign C\r\n# a\tnote on light\u{ad}houses\r\ndeck gear\r\n"
    + "card log: Light\u{ad}house Log\r\n  > The keep\u{ad}er wrote it.\r\n"
  command = each("check lamp.txt", "new lamp.txt game Ann")
  on_machine(() => {
    write_file("lamp.txt", lamp)
    expect run_command(command) == failure("line 4: the card's name has an invisible character")
    expect read_file_bytes("game/campaign.save") is none
    write_file("fine.txt", fine)
    expect run_command("check fine.txt")
      == CommandResult { stdout: "C has 1 deck, 0 envelopes and 1 card.\n" }
  })
}

test "new starts a campaign, but never over another" with scenarios {
  on_machine(() => {
    expect run_command("new lighthouse.txt game Ann Bo")
      == CommandResult { stdout: "The Drowned Light is shuffled and ready to play.\n" }
    saved = read_file_bytes("game/campaign.save")
    expect saved is not none
    expect run_command("new lighthouse.txt game Cy") == failure("\"game\" already has a campaign")
    expect read_file_bytes("game/campaign.save") == saved
    expect run_command("new lighthouse.txt other Ann ann")
      == failure("each player needs a one-word name of their own")
    expect run_command("new lighthouse.txt other").exit_code == 2
  })
}
