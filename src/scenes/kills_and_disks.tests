// What the program is for: no kill, power cut, failing disk or second window can change a card, or
// lose one that was shown.
import server/scenarios {
  becomes_true, check_all_or_nothing, check_concurrent, power_loss, read_file_bytes, run_command,
  set_disk_fault, start_command, write_file,
}
import ../main { failure, on_machine, play, restart_banner, type_line, welcome, with_game }
import ./samples { ferry_waits, ford, shed, storm }

// Kills and restarts

test "every restart repeats each reveal in full, until the players say ok" with scenarios {
  with_game(storm, () => {
    reveals = play("draw ann plot\ndraw bo plot\n").trim_prefix(welcome(storm))
    expect reveals.contains("Look up.") and reveals.contains("Surprise!")
    _ = play("discard omen\nquit\n")
    last_move = "Your last move was number 3: Omen [omen] is discarded.\n"
    expect play("") == "{welcome(storm)}{restart_banner}{reveals}{last_move}"
    expect play("ok").ends_with("Noted. Nothing so far will be repeated.\n")
    expect play("") == "{welcome(storm)}{last_move}"

    // Saying ok isn't a move, so it neither stops undo nor is taken back by it.
    expect play("undo").contains("Taken back: Omen [omen] is discarded.")
    expect not play("").contains(restart_banner)
  })
}

type WayOut = end_of_input | quit | ctrl_c | hang_up | terminate | kill

test "no way of leaving a sitting counts as ok, at a terminal or in a pipe" with scenarios {
  (way_out, has_terminal) = (each(WayOut.all), each(true, false))
  with_game(storm, () => {
    process = start_command("play game", has_terminal: has_terminal)
    type_line(process, "draw ann plot", "Look up.")
    match way_out {
      :end_of_input => process.close_input()
      :quit => process.type_text("quit\n")
      :ctrl_c => process.signal(:int)
      :hang_up => process.signal(:hup)
      :terminate => process.signal(:term)
      :kill => process.signal(:kill)
    }

    expect process.wait_for_exit(1s) is not none
    expect play("")
      .starts_with("{welcome(storm)}{restart_banner}Ann draws Omen [omen].\n  | Look up.\n")
  })
}

test "a reveal that couldn't be printed stands, and an ok that was typed ahead is ignored"
    with scenarios {
  with_game(storm, () => {
    process = start_command("play game")
    expect becomes_true(1s, () => process.stdout() == welcome(storm))
    process.close_output()
    process.type_text("draw ann plot\nok\n")
    expect process.wait_for_exit(1s) == 1
    expect play("")
      .starts_with("{welcome(storm)}{restart_banner}Ann draws Omen [omen].\n  | Look up.\n")
  })
}

// Faults at each file operation

// The number of moves that have been made, going by what a restart prints.
fn moves_made(restart: Str) -> Int {
  (_, some(rest)) = restart.cut_text("Your last move was number ") else return 0
  rest.cut(':').0.to_int() else panic("the number is followed by a colon")
}

test "whatever fails, what was shown is repeated, and the cards to come are the same"
    with scenarios {
  // Each of these is a revelation. The third opens an envelope, shuffles a deck and draws from it.
  moves: List<Text> = ["peek loot", "draw ann plot", "draw bo plot", "draw ann loot 2"]
  look = "peek loot 20\nhistory\ntable\n"
  with_game(storm, () => {
    write_file("twin/campaign.save", read_file_bytes("game/campaign.save") else panic("it's new"))
    undisturbed = run_command("play twin", input: moves.join("\n")).stdout

    shown = simulate(() => run_command("play game", input: moves.join("\n"))).stdout
    expect undisturbed.starts_with(shown)
    restart = play("")
    expect restart.replace(restart_banner, "").starts_with(shown)

    // What the restart showed is as safe as what the first run did.
    power_loss()
    expect play("") == restart

    _ = play(moves[moves_made(restart)..].join("\n"))
    expect play(look) == run_command("play twin", input: look).stdout
  })
}

test "whatever fails, an outcome that was shown can't be swapped for another" with scenarios {
  with_game(ford, () => {
    _ = play("draw ann road\nchoose swim\ndraw ann road\nok")
    shown = simulate(() => run_command("play game", input: "choose knock")).stdout
    power_loss()
    retry = play("undo\nchoose wait\ncard gate")
    has_knocked = retry.contains("{restart_banner}Ann chooses knock")
    expect has_knocked or not shown.contains("Ann chooses")
    expect retry.contains("A note slides under the door.") == has_knocked
    expect retry.contains("Ann chooses wait") == not has_knocked
  })
}

test "whatever fails, the answer to a search is only shown once it's saved" with scenarios {
  (name, found) = each(("net", "Net [net]"), ("key", "no card named key"))
  answer = "Bo searches the gear deck and finds {found}.\n"
  with_game(shed, () => {
    shown = simulate(() => run_command("play game", input: "search bo gear {name}")).stdout
    expect "{welcome(shed)}{answer}".starts_with(shown)
    power_loss()
    restart = play("")
    if shown.size > welcome(shed).size or restart != welcome(shed) {
      expect restart
        == "{welcome(shed)}{restart_banner}{answer}Your last move was number 1: {answer}"
    }
  })
}

test "a move, an undo or an ok is saved whole or not at all" with scenarios {
  input = each("draw bo plot", "undo", "ok")
  with_game(storm, () => {
    _ = play("draw ann plot\ndiscard omen")
    check_all_or_nothing("play game", input: input, reads: ["play game"])
  })
}

test "a new campaign is saved whole or not at all" with scenarios {
  on_machine(() => {
    _ = simulate(() => run_command("new lighthouse.txt game Ann"))
    again = run_command("new lighthouse.txt game Ann")
    expect again.exit_code == 0 or again == failure("\"game\" already has a campaign")
    expect play("draw ann story").contains("Landfall")
    power_loss()
    expect play("").contains("Landfall")
  })
}

// A disk that refuses a save, or has damaged one

test "a draw that can't be saved isn't shown" with scenarios {
  with_game(storm, () => {
    process = start_command("play game")
    expect becomes_true(1s, () => process.stdout() == welcome(storm))
    set_disk_fault(each(:full, :error))
    process.type_text("draw ann plot\n")
    expect process.wait_for_exit(1s) == 1
    expect process.stdout() == welcome(storm)
    expect process.stderr().contains("couldn't save") and not process.stderr().contains("Omen")
    set_disk_fault(:ok)
    expect play("draw ann plot").contains("Ann draws Omen")
  })
}

test "a choice that can't be saved isn't shown, and still waits" with scenarios {
  with_game(ford, () => {
    _ = play("draw ann road")
    process = start_command("play game")
    expect becomes_true(1s, () => process.stdout().ends_with(ferry_waits))
    restart = process.stdout()
    set_disk_fault(each(:full, :error))
    process.type_text("choose swim\n")
    expect process.wait_for_exit(1s) == 1 and process.stdout() == restart
    set_disk_fault(:ok)
    expect play("") == restart
  })
}

test "a missing or damaged save is reported, and left alone" with scenarios {
  with_game(storm, () => {
    expect run_command("play nowhere") == failure("\"nowhere\": no such file or folder")
    write_file("empty/other", "")
    expect run_command("play empty") == failure("\"empty\" has no campaign")
    write_file("game/campaign.save", "junk")
    expect run_command("play game")
      == failure("\"game\" has a damaged save, or one from a newer version")
    expect read_file_bytes("game/campaign.save") == "junk".bytes
  })
}

// Two programs at once

test "a second window is turned away until the first has died" with scenarios {
  with_game(storm, () => {
    first = start_command("play game", has_terminal: true)
    type_line(first, "draw ann plot", "Look up.")
    expect first.stdout().ends_with("(ok when read) > ")
    expect run_command("play game", input: "draw bo plot\n")
      == failure("\"game\" is being played in another window")
    first.signal(:kill)
    expect play("table").contains("Ann holds: Omen [omen]\nBo holds: nothing\n")
  })
}

test "two sittings at once act as if one came after the other" with scenarios {
  with_game(
    storm,
    () => check_concurrent(
      "play game",
      "play game",
      reads: ["play game"],
      busy: ["another window"],
      first_input: "draw ann plot",
      second_input: "peek plot 1",
    ),
  )
}

test "of two new campaigns in one folder, only one starts" with scenarios {
  on_machine(() => {
    write_file("other.txt", "campaign Other")
    check_concurrent(
      "new lighthouse.txt game Ann",
      "new other.txt game Bo",
      reads: ["play game"],
      busy: ["another window"],
    )
  })
}
