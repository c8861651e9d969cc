// Ordinary evenings of play.
import server/scenarios { CommandResult, run_command }
import ../main { failure, on_machine, play, restart_banner, welcome, with_game }
import ./samples { storm }

test "a campaign carries on from one sitting to the next, and so does undo" with scenarios {
  with_game(storm, () => {
    expect play("undo\ndraw ann plot\n\ndestroy omen\ngive omen bo\nquit\ndraw ann plot\n") == """
      {welcome(storm)}There's no move to take back.
      Ann draws Omen [omen].
        | Look up.
      Omen [omen] is destroyed.
      Omen [omen] has left play forever.

      """
    expect play("undo\nundo\ncard storm\n") == """
      {welcome(storm)}{restart_banner}Ann draws Omen [omen].
        | Look up.
      Your last move was number 2: Omen [omen] is destroyed.
      Taken back: Omen [omen] is destroyed.
      The last move revealed something, so it can't be taken back.
      You haven't seen a card by that name. A card's name is in [brackets].

      """
    expect play("table").contains("Ann holds: Omen [omen]\n")
  })
}

test "at a terminal, the prompt asks for ok until it's typed" with scenarios {
  with_game(storm, () => {
    result = run_command("play game", input: "peek plot\n\nokay\nok\n", has_terminal: true)
    asking = "(ok when read) > "
    expect result == CommandResult {
      stdout: """
        {welcome(storm)}> You peek at Omen [omen].
          | Look up.
        {asking}{asking}That isn't a command. Type help for a list.
        {asking}Noted. Nothing so far will be repeated.
        >{" "}

        """,
    }
  })
}

test "a second folder doesn't tell what the first will draw" with scenarios {
  with_game(storm, () => {
    expect run_command("new campaign.txt other Ann Bo").exit_code == 0
    expect run_command("play other", input: "peek loot 30").stdout != play("peek loot 30")
  })
}

test "the sample is won or lost by a choice on its last story card" with scenarios {
  (option, wins) = each(("oil", true), ("flare", true), ("dark", false))
  on_machine(() => {
    expect run_command("new lighthouse.txt game Ann Bo").exit_code == 0
    story = play("open ann dawn\ndraw bo gear 4\ndraw ann story 4")
    expect story.contains("The dawn envelope is locked.") and not story.contains("You have won.")
    expect story.ends_with("Ann must choose for The Last Night [last-night]: oil, flare, dark.\n")
    ending = play("choose {option}")
    expect ending.contains("You have won.") == wins and ending.contains("You have lost.") != wins
  })
}

const cellar = """
  campaign The Cellar
  deck stairs in order
  card step: Loose Step
    > It tips.
    then draw stairs
    then discard this
  card rat: A Rat
    then destroy cheese
    then draw well
  card [odd]: Odd Key
  card lamp: Lamp
  deck echo
  card voice: A Voice
    then discard this
    then reshuffle echo
    then draw echo
  deck well
  envelope larder: Open when hungry.
    > Mostly crumbs.
  card cheese for stairs: Cheese
    > Ripe.
  card jam for stairs: Jam
  locked envelope vault: Not yet.
  """

test "effects chain, mistakes are refused and [odd] is typed as it's printed, over three sittings"
    with scenarios {
  with_game(cellar, () => {
    expect play("undo\nenvelope larder\ndraw ann stairs\ndraw bo echo\nseen\nquit\nok\n") == """
      {welcome(cellar)}There's no move to take back.
      Envelope larder: sealed. Open when hungry.
      Ann draws Loose Step [step].
        | It tips.
        | When drawn: draw from stairs, discard step.
      Ann draws A Rat [rat].
        | When drawn: destroy cheese, draw from well.
      Cheese [cheese] is searched out and destroyed.
        | Ripe.
      The well deck is empty, so nothing is drawn.
      Loose Step [step] is discarded.
      Bo draws A Voice [voice].
        | When drawn: discard voice, reshuffle echo, draw from echo.
      A Voice [voice] is discarded.
      The echo deck is shuffled with its discards.
      Bo draws A Voice [voice].
        | When drawn: discard voice, reshuffle echo, draw from echo.
      A Voice [voice] has already had its effect.
      You have seen 4 cards.
        Loose Step [step] is in the stairs discard pile.
        A Rat [rat] is in Ann's hand.
        Cheese [cheese] is destroyed.
        A Voice [voice] is in Bo's hand.

      """
    expect play(
      "ok\ndance\npeek stairs 0\npeek stairs 3\nreturn rat middle\nopen ann attic\n"
        + "open ann vault\ngive rat ann\ndiscard step\ngive cheese bo\nopen bo larder\n"
        + "open bo larder\nok\n"
    ) == """
      {welcome(cellar)}{restart_banner}Ann draws Loose Step [step].
        | It tips.
        | When drawn: draw from stairs, discard step.
      Ann draws A Rat [rat].
        | When drawn: destroy cheese, draw from well.
      Cheese [cheese] is searched out and destroyed.
        | Ripe.
      The well deck is empty, so nothing is drawn.
      Loose Step [step] is discarded.
      Bo draws A Voice [voice].
        | When drawn: discard voice, reshuffle echo, draw from echo.
      A Voice [voice] is discarded.
      The echo deck is shuffled with its discards.
      Bo draws A Voice [voice].
        | When drawn: discard voice, reshuffle echo, draw from echo.
      A Voice [voice] has already had its effect.
      Your last move was number 2: Bo draws A Voice [voice].
      Noted. Nothing so far will be repeated.
      That isn't a command. Type help for a list.
      That isn't a number of cards.
      The stairs deck has 2 cards.
      Type it as: return CARD top|bottom
      There's no such envelope. Type table for a list.
      The vault envelope is locked. The game will open it.
      A Rat [rat] is there already.
      Loose Step [step] is there already.
      Cheese [cheese] has left play forever.
      Bo opens the larder envelope.
        | Mostly crumbs.
      Bo finds Jam [jam], which belongs to the stairs deck.
      The larder envelope is open already.
      Noted. Nothing so far will be repeated.

      """
    expect run_command("new campaign.txt game Cy") == failure("\"game\" already has a campaign")
    expect play(
      "search bo stairs [odd]\nsearch bo stairs [[odd]]\nok\nreturn [[odd]] bottom\n"
        + "discard [[odd]]\ntable\nreshuffle stairs\ntable\nundo\nundo\ncard [[odd]]\nhistory\n"
    ) == """
      {welcome(cellar)}Your last move was number 3: Bo opens the larder envelope.
      Bo searches the stairs deck and finds no card named odd.
      Bo searches the stairs deck and finds Odd Key [[odd]].
      Noted. Nothing so far will be repeated.
      Odd Key [[odd]] goes on the bottom of its deck.
      Odd Key [[odd]] isn't in a hand or a discard pile.
      Deck stairs: 1 card face down, Odd Key [[odd]]
        Discards: Loose Step [step]
      Deck echo: nothing
      Deck well: nothing
      Ann holds: A Rat [rat]
      Bo holds: Jam [jam], A Voice [voice]
      Envelope larder: opened
      Envelope vault: locked. Not yet.
      Destroyed: Cheese [cheese]
      The stairs deck is shuffled with its discards.
      Deck stairs: 3 cards face down
      Deck echo: nothing
      Deck well: nothing
      Ann holds: A Rat [rat]
      Bo holds: Jam [jam], A Voice [voice]
      Envelope larder: opened
      Envelope vault: locked. Not yet.
      Destroyed: Cheese [cheese]
      Taken back: The stairs deck is shuffled with its discards.
      Taken back: Odd Key [[odd]] goes on the bottom of its deck.
      Odd Key [[odd]] is in Bo's hand.
         1* Ann draws Loose Step [step].
            Ann draws A Rat [rat].
            Cheese [cheese] is searched out and destroyed.
            The well deck is empty, so nothing is drawn.
            Loose Step [step] is discarded.
         2* Bo draws A Voice [voice].
            A Voice [voice] is discarded.
            The echo deck is shuffled with its discards.
            Bo draws A Voice [voice].
            A Voice [voice] has already had its effect.
         3* Bo opens the larder envelope.
            Bo finds Jam [jam], which belongs to the stairs deck.
         4* Bo searches the stairs deck and finds no card named odd.
         5* Bo searches the stairs deck and finds Odd Key [[odd]].
      A * marks a revelation. You can take back 0 moves.

      """
    expect run_command("new campaign.txt other Ann ann")
      == failure("each player needs a one-word name of their own")
    expect run_command("new campaign.txt other").exit_code == 2
    expect run_command("check campaign.txt")
      == CommandResult { stdout: "The Cellar has 3 decks, 2 envelopes and 7 cards.\n" }
  })
}

const readme: [u8] = embed "../../README.md"

test "the evening in README.md runs as shown" with scenarios {
  evening = readme.utf8_lossy().split_text("```\n").get(1) else panic("README.md has an evening")
  var typed = "", shown = ""
  for line in evening.lines() {
    if line.cut_text("> ") is (prompt, some(command)) {
      typed.add("{command}\n")
      shown.add("{prompt}> ")
    } else {
      shown.add("{line}\n")
    }
  }

  on_machine(() => {
    expect run_command("new lighthouse.txt tmp/evenings Ann Bo").exit_code == 0
    expect run_command("play tmp/evenings", input: typed, has_terminal: true)
      == CommandResult { stdout: shown }
  })
}
