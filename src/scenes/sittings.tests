// Ordinary evenings of play.
import server/scenarios { CommandResult, run_command }
import ../main { on_machine, play, restart_banner, welcome, with_game }
import ./samples { storm }

test "a campaign carries on from one sitting to the next, and so does undo" with scenarios {
  with_game(storm, () => {
    expect play("undo\ndraw ann plot\n\ndestroy omen\ngive omen bo\nquit\ndraw ann plot\n") == """
      {welcome(storm)}There's no move to take back.
      Ann draws Omen [omen].
        | Look up.
      Omen [omen] is destroyed.
      Omen [omen] has left play forever.

      """
    expect play("undo\nundo\ncard storm\n") == """
      {welcome(storm)}{restart_banner}Ann draws Omen [omen].
        | Look up.
      Your last move was number 2: Omen [omen] is destroyed.
      Taken back: Omen [omen] is destroyed.
      The last move revealed something, so it can't be taken back.
      You haven't seen a card by that name. A card's name is in [brackets].

      """
    expect play("table").contains("Ann holds: Omen [omen]\n")
  })
}

test "at a terminal, the prompt asks for ok until it's typed" with scenarios {
  with_game(storm, () => {
    result = run_command("play game", input: "peek plot\n\nokay\nok\n", has_terminal: true)
    asking = "(ok when read) > "
    expect result == CommandResult {
      stdout: """
        {welcome(storm)}> You peek at Omen [omen].
          | Look up.
        {asking}{asking}That isn't a command. Type help for a list.
        {asking}Noted. Nothing so far will be repeated.
        >{" "}

        """,
    }
  })
}

test "a second folder doesn't tell what the first will draw" with scenarios {
  with_game(storm, () => {
    expect run_command("new campaign.txt other Ann Bo").exit_code == 0
    expect run_command("play other", input: "peek loot 30").stdout != play("peek loot 30")
  })
}

test "the sample is won or lost by a choice on its last story card" with scenarios {
  (option, wins) = each(("oil", true), ("flare", true), ("dark", false))
  on_machine(() => {
    expect run_command("new lighthouse.txt game Ann Bo").exit_code == 0
    story = play("open ann dawn\ndraw bo gear 4\ndraw ann story 4")
    expect story.contains("The dawn envelope is locked.") and not story.contains("You have won.")
    expect story.ends_with("Ann must choose for The Last Night [last-night]: oil, flare, dark.\n")
    ending = play("choose {option}")
    expect ending.contains("You have won.") == wins and ending.contains("You have lost.") != wins
  })
}
