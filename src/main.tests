// These tests run the real main on a simulated machine.
import server/scenarios {
  CommandResult, check_all_or_nothing, check_concurrent, power_loss, set_disk_fault,
  read_file_bytes, run_command, start_command, becomes_true, HostProcess, write_file,
}

const lighthouse: [u8] = embed "../campaigns/lighthouse.txt"

fn on_machine(scene: fn()) {
  scenarios.run(main, autostart: false, files: [("lighthouse.txt", lighthouse)], scene)
}

fn failure(message: Str) -> CommandResult {
  CommandResult { exit_code: 1, stderr: "campaign: {message}\n" }
}

test "check counts what a file has, or says what's wrong with it" with scenarios {
  on_machine(() => {
    expect run_command("check lighthouse.txt")
      == CommandResult { stdout: "The Drowned Light has 3 decks, 3 envelopes and 18 cards.\n" }
    write_file("bad.txt", "campaign T\ndeck d\ndeck d\n")
    expect run_command("check bad.txt") == failure("line 3: that name is already taken")
    expect run_command("check x") == failure("\"x\": no such file or folder")
    expect run_command("check").exit_code == 2
  })
}

test "check and new refuse a choice that can't be answered, and a repeated option" with scenarios {
  stuck = """
    campaign Stuck
    deck road
    card coin: Old Coin
    card ferry: The Ferryman
      > He holds out a hand.
      option pay needs coin: Pay him.
    card dog: A Dog
    """
  twice = """
    campaign Twice
    deck road
    card gate: A Toll Gate
      option wait: Sit down.
    card dog: A Dog
      option wait: Stand still.
      option WAIT: Keep standing.
    """
  command = each("check bad.txt", "new bad.txt game Ann")
  on_machine(() => {
    write_file("bad.txt", stuck)
    expect run_command(command) == failure("line 4: one of its options has to need nothing")
    write_file("bad.txt", twice)
    expect run_command(command) == failure("line 7: that name is already taken")
    expect read_file_bytes("game/campaign.save") is none
  })
}

test "check and new refuse a comment that runs into the next line" with scenarios {
  door = "campaign C\ndeck gear\ncard door: Door\noption knock: Knock.\n> Nobody comes.\n"
    + "# the bad one\roption force: Force it.\n> The butler did it.\n"
  command = each("check door.txt", "new door.txt game Ann")
  on_machine(() => {
    write_file("door.txt", door)
    expect run_command(command) == failure("line 6: the line has a control character")
    expect read_file_bytes("game/campaign.save") is none
  })
}

test "check and new refuse a soft hyphen in a card's name, but not elsewhere" with scenarios {
  lamp = "campaign C\ndeck gear\ncard rope: Rope\ncard lamp\u{ad}oil: Lamp Oil\n"
  fine = "campaign C\r\n# a\tnote on light\u{ad}houses\r\ndeck gear\r\n"
    + "card log: Light\u{ad}house Log\r\n  > The keep\u{ad}er wrote it.\r\n"
  command = each("check lamp.txt", "new lamp.txt game Ann")
  on_machine(() => {
    write_file("lamp.txt", lamp)
    expect run_command(command) == failure("line 4: the card's name has an invisible character")
    expect read_file_bytes("game/campaign.save") is none
    write_file("fine.txt", fine)
    expect run_command("check fine.txt")
      == CommandResult { stdout: "C has 1 deck, 0 envelopes and 1 card.\n" }
  })
}

test "new starts a campaign, but never over another" with scenarios {
  on_machine(() => {
    expect run_command("new lighthouse.txt game Ann Bo")
      == CommandResult { stdout: "The Drowned Light is shuffled and ready to play.\n" }
    saved = read_file_bytes("game/campaign.save")
    expect saved is not none
    expect run_command("new lighthouse.txt game Cy") == failure("\"game\" already has a campaign")
    expect read_file_bytes("game/campaign.save") == saved
    expect run_command("new lighthouse.txt other Ann ann")
      == failure("each player needs a one-word name of their own")
    expect run_command("new lighthouse.txt other").exit_code == 2
  })
}

// Starts a campaign for Ann and Bo from the publisher's file, in the folder "game".
fn with_game(file: Str, scene: fn()) {
  on_machine(() => {
    write_file("campaign.txt", file)
    expect run_command("new campaign.txt game Ann Bo")
      == CommandResult { stdout: "{title(file)} is shuffled and ready to play.\n" }
    scene()
  })
}

fn title(file: Str) -> Str { file.lines()[0].trim_prefix("campaign ") }

fn welcome(file: Str) -> Text { "{title(file)}. Type help for the commands.\n" }

const restart_banner = "You may have missed this. Type ok once everyone has read it.\n"

// The deck "plot" is in order, and "loot" is shuffled.
const storm: Text = """
  campaign The Storm
  deck plot in order
  card omen: Omen
    > Look up.
  card storm: Storm
    then open box
    then draw loot
    then destroy this
  envelope box: Keep shut.
    > Surprise!
  card ghost into loot: Ghost
  deck loot
  {List.filled_by(30, i => "card coin-{i}: Coin {i}").join("\n")}
  """

fn play(input: Str) -> Text {
  result = run_command("play game", input: input)
  expect result.exit_code == 0 and result.stderr == ""
  result.stdout
}

fn type_line(process: HostProcess, line: Str, expected: Str) {
  process.type_text("{line}\n")
  expect becomes_true(1s, () => process.stdout().contains(expected))
}

test "a second folder doesn't tell what the first will draw" with scenarios {
  with_game(storm, () => {
    expect run_command("new campaign.txt other Ann Bo").exit_code == 0
    expect run_command("play other", input: "peek loot 30").stdout != play("peek loot 30")
  })
}

test "a campaign carries on from one sitting to the next, and so does undo" with scenarios {
  with_game(storm, () => {
    expect play("undo\ndraw ann plot\n\ndestroy omen\ngive omen bo\nquit\ndraw ann plot\n") == """
      {welcome(storm)}There's no move to take back.
      Ann draws Omen [omen].
        | Look up.
      Omen [omen] is destroyed.
      Omen [omen] has left play forever.

      """
    expect play("undo\nundo\ncard storm\n") == """
      {welcome(storm)}{restart_banner}Ann draws Omen [omen].
        | Look up.
      Your last move was number 2: Omen [omen] is destroyed.
      Taken back: Omen [omen] is destroyed.
      The last move revealed something, so it can't be taken back.
      You haven't seen a card by that name. A card's name is in [brackets].

      """
    expect play("table").contains("Ann holds: Omen [omen]\n")
  })
}

test "the sample is won or lost by a choice on its last story card" with scenarios {
  (option, wins) = each(("oil", true), ("flare", true), ("dark", false))
  on_machine(() => {
    expect run_command("new lighthouse.txt game Ann Bo").exit_code == 0
    story = play("open ann dawn\ndraw bo gear 4\ndraw ann story 4")
    expect story.contains("The dawn envelope is locked.") and not story.contains("You have won.")
    expect story.ends_with("Ann must choose for The Last Night [last-night]: oil, flare, dark.\n")
    ending = play("choose {option}")
    expect ending.contains("You have won.") == wins and ending.contains("You have lost.") != wins
  })
}

const ford = """
  campaign The Ford
  deck road in order
  card ferry: The Ferryman
    > He holds out a hand.
    then discard this
    option pay needs coin: Pay him.
      > He rows you over.
      then destroy coin
    option swim: Swim for it.
      > Something glints in the mud.
      then draw loot
  card gate: A Toll Gate
    option wait: Sit down.
    option knock: Knock.
      > A note slides under the door.
      then open note
      then destroy this
  card dog: A Dog
    option pat: Pat it.
      > It bites.
    option wait: Stand still.
  deck loot in order
  card coin: Old Coin
  locked envelope note: Wait until you are told.
    > Friend or foe?
    option friend: Say friend.
      > The gate swings open.
      then discard key
    option foe: Say foe.
      > Boiling oil.
  card key for loot: Gate Key
    option turn: Turn it.
      > It snaps.
  """

const ferry_waits = "Ann must choose for The Ferryman [ferry]: pay, swim.\n"

test "the waiting line ends the welcome, the table, a move and an undo, and nothing else"
    with scenarios {
  with_game(ford, () => {
    expect play("draw ann road 2").ends_with("  | Option knock: Knock.\n{ferry_waits}")
    expect play("table").ends_with("Destroyed: nothing\n{ferry_waits}")
    expect play("ok\nseen\nhistory\nhelp\ncard ferry\nenvelope note").count(ferry_waits) == 1
    expect play("destroy ferry\ndestroy ferry\nundo\nundo\ndraw cy road\npeek road 9") == """
      {welcome(ford)}Your last move was number 1: Ann draws The Ferryman [ferry].
      {ferry_waits}The Ferryman [ferry] is destroyed.
      {ferry_waits}The Ferryman [ferry] has left play forever.
      Taken back: The Ferryman [ferry] is destroyed.
      {ferry_waits}The last move revealed something, so it can't be taken back.
      There's no such player. The players are Ann, Bo.
      {ferry_waits}
      """
  })
}

test "choices are made, taken back, repeated and read again, over five sittings" with scenarios {
  with_game(ford, () => {
    expect play(
      "choose swim\npeek road\nok\ndraw ann road\nundo\nchoose swim\n"
        + "draw ann road\ndraw bo road\npeek loot\nopen bo note\nchoose knock\nchoose pay\ntable"
    ) == """
      {welcome(ford)}There's no choice to make.
      You peek at The Ferryman [ferry].
        | He holds out a hand.
        | When drawn: discard ferry.
        | Option pay (needs coin): Pay him.
        | Option swim: Swim for it.
      Noted. Nothing so far will be repeated.
      Ann draws The Ferryman [ferry].
        | He holds out a hand.
        | When drawn: discard ferry.
        | Option pay (needs coin): Pay him.
        | Option swim: Swim for it.
      The Ferryman [ferry] is discarded.
      Ann must choose for The Ferryman [ferry]: pay, swim.
      Taken back: Ann draws The Ferryman [ferry].
                  The Ferryman [ferry] is discarded.
      There's no choice to make.
      Ann draws The Ferryman [ferry].
        | He holds out a hand.
        | When drawn: discard ferry.
        | Option pay (needs coin): Pay him.
        | Option swim: Swim for it.
      The Ferryman [ferry] is discarded.
      Ann must choose for The Ferryman [ferry]: pay, swim.
      Ann must choose for The Ferryman [ferry]: pay, swim.
      Ann must choose for The Ferryman [ferry]: pay, swim.
      Ann must choose for The Ferryman [ferry]: pay, swim.
      Ann must choose for The Ferryman [ferry]: pay, swim.
      That option needs coin in a hand.
      Deck road: 2 cards face down
        Discards: The Ferryman [ferry]
      Deck loot: 1 card face down
      Ann holds: nothing
      Bo holds: nothing
      Envelope note: locked. Wait until you are told.
      Destroyed: nothing
      Ann must choose for The Ferryman [ferry]: pay, swim.

      """
    expect play("choose SWIM\nundo\ncard ferry") == """
      {welcome(ford)}Your last move was number 2: Ann draws The Ferryman [ferry].
      Ann must choose for The Ferryman [ferry]: pay, swim.
      Ann chooses swim for The Ferryman [ferry].
        | Something glints in the mud.
        | When chosen: draw from loot.
      Ann draws Old Coin [coin].
      The last move revealed something, so it can't be taken back.
      The Ferryman [ferry] is in the road discard pile.
        | He holds out a hand.
        | When drawn: discard ferry.
        | Option pay (needs coin): Pay him.
        | Option swim: Swim for it.
        |   Something glints in the mud.
        |   When chosen: draw from loot.

      """
    expect play(
      "ok\nreturn ferry top\ndraw bo road\nchoose swim\nundo\n"
        + "discard coin\nchoose pay\nundo\nchoose pay\nundo\nok"
    ) == """
      {welcome(ford)}{restart_banner}Ann chooses swim for The Ferryman [ferry].
        | Something glints in the mud.
        | When chosen: draw from loot.
      Ann draws Old Coin [coin].
      Your last move was number 3: Ann chooses swim for The Ferryman [ferry].
      Noted. Nothing so far will be repeated.
      The Ferryman [ferry] goes on the top of its deck.
      Bo draws The Ferryman [ferry].
        | He holds out a hand.
        | When drawn: discard ferry.
        | Option pay (needs coin): Pay him.
        | Option swim: Swim for it.
      The Ferryman [ferry] is discarded.
      Bo must choose for The Ferryman [ferry]: pay, swim.
      Bo chooses swim for The Ferryman [ferry].
        | Something glints in the mud.
        | When chosen: draw from loot.
      The loot deck is empty, so nothing is drawn.
      Taken back: Bo chooses swim for The Ferryman [ferry].
                  The loot deck is empty, so nothing is drawn.
      Bo must choose for The Ferryman [ferry]: pay, swim.
      Old Coin [coin] is discarded.
      Bo must choose for The Ferryman [ferry]: pay, swim.
      That option needs coin in a hand.
      Taken back: Old Coin [coin] is discarded.
      Bo must choose for The Ferryman [ferry]: pay, swim.
      Bo chooses pay for The Ferryman [ferry].
        | He rows you over.
        | When chosen: destroy coin.
      Old Coin [coin] is destroyed.
      The last move revealed something, so it can't be taken back.
      Noted. Nothing so far will be repeated.

      """
    expect play(
      "draw ann road 2\ndestroy dog\nchoose pat\n" + "choose knock\nchoose wait\nundo\nok"
    ) == """
      {welcome(ford)}Your last move was number 6: Bo chooses pay for The Ferryman [ferry].
      Ann draws A Toll Gate [gate].
        | Option wait: Sit down.
        | Option knock: Knock.
      Ann draws A Dog [dog].
        | Option pat: Pat it.
        | Option wait: Stand still.
      Ann must choose for A Toll Gate [gate]: wait, knock.
      A Dog [dog] is destroyed.
      Ann must choose for A Toll Gate [gate]: wait, knock.
      Ann must choose for A Toll Gate [gate]: wait, knock.
      Ann chooses knock for A Toll Gate [gate].
        | A note slides under the door.
        | When chosen: open note, destroy gate.
      Ann opens the note envelope.
        | Friend or foe?
        | Option friend: Say friend.
        | Option foe: Say foe.
      Ann finds Gate Key [key], which belongs to the loot deck.
        | Option turn: Turn it.
      A Toll Gate [gate] is destroyed.
      Ann must choose for A Dog [dog]: pat, wait.
      Ann chooses wait for A Dog [dog].
      Ann must choose for the note envelope: friend, foe.
      The last move revealed something, so it can't be taken back.
      Noted. Nothing so far will be repeated.

      """
    expect play("choose friend\nenvelope note\nchoose turn\nhistory") == """
      {welcome(ford)}Your last move was number 10: Ann chooses wait for A Dog [dog].
      Ann must choose for the note envelope: friend, foe.
      Ann chooses friend for the note envelope.
        | The gate swings open.
        | When chosen: discard key.
      Gate Key [key] is discarded.
      The note envelope says:
        | Friend or foe?
        | Option friend: Say friend.
        |   The gate swings open.
        |   When chosen: discard key.
        | Option foe: Say foe.
      There's no choice to make.
         1* You peek at The Ferryman [ferry].
         2  Ann draws The Ferryman [ferry].
            The Ferryman [ferry] is discarded.
         3* Ann chooses swim for The Ferryman [ferry].
            Ann draws Old Coin [coin].
         4  The Ferryman [ferry] goes on the top of its deck.
         5  Bo draws The Ferryman [ferry].
            The Ferryman [ferry] is discarded.
         6* Bo chooses pay for The Ferryman [ferry].
            Old Coin [coin] is destroyed.
         7* Ann draws A Toll Gate [gate].
            Ann draws A Dog [dog].
         8  A Dog [dog] is destroyed.
         9* Ann chooses knock for A Toll Gate [gate].
            Ann opens the note envelope.
            Ann finds Gate Key [key], which belongs to the loot deck.
            A Toll Gate [gate] is destroyed.
        10* Ann chooses wait for A Dog [dog].
        11* Ann chooses friend for the note envelope.
            Gate Key [key] is discarded.
      A * marks a revelation. You can take back 0 moves.

      """
  })
}

const shed = """
  campaign The Shed
  deck gear in order
  card rope: Tarred Rope
    > Forty feet.
  card horn: Foghorn
    > Something always answers.
    then draw road
    option blow: Blow it.
      > The fog lifts.
  card oil: Lamp Oil
  card axe: Axe
  card net: Net
  deck road in order
  card ferry: The Ferryman
    option pay needs net: Give him the net.
      > He rows you over.
    option swim: Swim for it.
  envelope note: Open at dusk.
  card key into gear: Gate Key
  """

const not_in_gear = "The gear deck has no card by that name.\n"

test "cards are searched for, taken back and repeated, over five sittings" with scenarios {
  with_game(shed, () => {
    expect play("search ann gear HORN\nundo\ntable") == """
      {welcome(shed)}Ann searches the gear deck and finds Foghorn [horn].
        | Something always answers.
        | When drawn: draw from road.
        | Option blow: Blow it.
      The last move revealed something, so it can't be taken back.
      Deck gear: 4 cards face down
      Deck road: 1 card face down
      Ann holds: Foghorn [horn]
      Bo holds: nothing
      Envelope note: sealed. Open at dusk.
      Destroyed: nothing

      """
    expect play("ok\npeek gear 3\nok\nsearch bo gear oil\ntable\nundo\ntable") == """
      {welcome(shed)}{restart_banner}Ann searches the gear deck and finds Foghorn [horn].
        | Something always answers.
        | When drawn: draw from road.
        | Option blow: Blow it.
      Your last move was number 1: Ann searches the gear deck and finds Foghorn [horn].
      Noted. Nothing so far will be repeated.
      You peek at Tarred Rope [rope].
        | Forty feet.
      You peek at Lamp Oil [oil].
      You peek at Axe [axe].
      Noted. Nothing so far will be repeated.
      Bo searches the gear deck and finds Lamp Oil [oil].
      Deck gear: Tarred Rope [rope], Axe [axe], 1 card face down
      Deck road: 1 card face down
      Ann holds: Foghorn [horn]
      Bo holds: Lamp Oil [oil]
      Envelope note: sealed. Open at dusk.
      Destroyed: nothing
      Taken back: Bo searches the gear deck and finds Lamp Oil [oil].
      Deck gear: Tarred Rope [rope], Lamp Oil [oil], Axe [axe], 1 card face down
      Deck road: 1 card face down
      Ann holds: Foghorn [horn]
      Bo holds: nothing
      Envelope note: sealed. Open at dusk.
      Destroyed: nothing

      """
    expect play(
      "draw ann gear\ndiscard rope\nsearch bo gear rope\nsearch bo gear horn\n"
        + "search bo road oil\ndestroy horn\nsearch bo gear horn\nundo\nundo\nundo\ntable"
    ) == """
      {welcome(shed)}Your last move was number 2: You peek at Tarred Rope [rope].
      Ann draws Tarred Rope [rope].
        | Forty feet.
      Tarred Rope [rope] is discarded.
      The gear deck has no card by that name.
      The gear deck has no card by that name.
      The road deck has no card by that name.
      Foghorn [horn] is destroyed.
      The gear deck has no card by that name.
      Taken back: Foghorn [horn] is destroyed.
      Taken back: Tarred Rope [rope] is discarded.
      Taken back: Ann draws Tarred Rope [rope].
      Deck gear: Tarred Rope [rope], Lamp Oil [oil], Axe [axe], 1 card face down
      Deck road: 1 card face down
      Ann holds: Foghorn [horn]
      Bo holds: nothing
      Envelope note: sealed. Open at dusk.
      Destroyed: nothing

      """
    expect play(
      "search ann gear\nsearch cy gear net\nsearch ann shed net\ndraw ann road\n"
        + "search ann gear net\nchoose swim\nsearch bo gear net\nok\nhistory"
    ) == """
      {welcome(shed)}Your last move was number 2: You peek at Tarred Rope [rope].
      Type it as: search PLAYER DECK CARD
      There's no such player. The players are Ann, Bo.
      There's no such deck. Type table for a list.
      Ann draws The Ferryman [ferry].
        | Option pay (needs net): Give him the net.
        | Option swim: Swim for it.
      Ann must choose for The Ferryman [ferry]: pay, swim.
      Ann must choose for The Ferryman [ferry]: pay, swim.
      Ann chooses swim for The Ferryman [ferry].
      Bo searches the gear deck and finds Net [net].
      Noted. Nothing so far will be repeated.
         1* Ann searches the gear deck and finds Foghorn [horn].
         2* You peek at Tarred Rope [rope].
            You peek at Lamp Oil [oil].
            You peek at Axe [axe].
         3* Ann draws The Ferryman [ferry].
         4* Ann chooses swim for The Ferryman [ferry].
         5* Bo searches the gear deck and finds Net [net].
      A * marks a revelation. You can take back 0 moves.

      """
    expect play("open ann note\nsearch bo gear key\nsearch ann gear axe\nundo\nok\ntable") == """
      {welcome(shed)}Your last move was number 5: Bo searches the gear deck and finds Net [net].
      Ann opens the note envelope.
      The gear deck gains 1 card, unseen, and is shuffled.
      Bo searches the gear deck and finds Gate Key [key].
      Ann searches the gear deck and finds Axe [axe].
      The last move revealed something, so it can't be taken back.
      Noted. Nothing so far will be repeated.
      Deck gear: 2 cards face down
      Deck road: nothing
      Ann holds: Axe [axe], The Ferryman [ferry], Foghorn [horn]
      Bo holds: Gate Key [key], Net [net]
      Envelope note: opened
      Destroyed: nothing

      """
  })
}

const loft = """
  campaign The Loft
  deck gear in order
  card rope: Rope
  card horn: Foghorn
    > Something always answers.
  card oil: Lamp Oil
  card axe: Axe
  deck road in order
  card ford: The Ford
  envelope note: Open at dusk.
  card key into gear: Gate Key
  envelope box: Open at dawn.
  card flare for gear: Flare
  """

const bracketed_lines = "draw ann gear\ndestroy [rope]\nundo\ngive [Rope] bo\ncard [horn]\n"
  + "search ann gear [horn]\ncard [horn]\nsearch bo gear [rope]\nok\n"

test "a card's name can be typed in its brackets" with scenarios {
  with_game(loft, () => {
    expect play(bracketed_lines) == """
      {welcome(loft)}Ann draws Rope [rope].
      Rope [rope] is destroyed.
      Taken back: Rope [rope] is destroyed.
      Bo takes Rope [rope].
      You haven't seen a card by that name. A card's name is in [brackets].
      Ann searches the gear deck and finds Foghorn [horn].
        | Something always answers.
      Foghorn [horn] is in Ann's hand.
        | Something always answers.
      The gear deck has no card by that name.
      Noted. Nothing so far will be repeated.

      """
  })
}

test "misses are named, repeated, remembered and forgotten, over three sittings" with scenarios {
  with_game(loft, () => {
    _ = play(bracketed_lines)
    expect play(
      "search bo gear KEY\nsearch ann gear [gull]\ndestroy rope\nsearch ann gear key\n"
        + "search bo gear gull\nsearch bo gear oil:\nsearch bo gear oil\u{1b}[D\nundo\n"
    ) == """
      {welcome(loft)}Your last move was number 3: Ann searches the gear deck and finds Foghorn [horn].
      Bo searches the gear deck and finds no card named key.
      Ann searches the gear deck and finds no card named gull.
      Rope [rope] is destroyed.
      {not_in_gear.repeat(4)}Taken back: Rope [rope] is destroyed.

      """
    expect play(
      "ok\nshuffle gear\nsearch ann gear gull\nundo\nsearch ann road gull\nundo\nok\nhistory\n"
    ) == """
      {welcome(loft)}{restart_banner}Bo searches the gear deck and finds no card named key.
      Ann searches the gear deck and finds no card named gull.
      Your last move was number 5: Ann searches the gear deck and finds no card named gull.
      Noted. Nothing so far will be repeated.
      The gear deck is shuffled.
      The gear deck has no card by that name.
      Taken back: The gear deck is shuffled.
      Ann searches the road deck and finds no card named gull.
      The last move revealed something, so it can't be taken back.
      Noted. Nothing so far will be repeated.
         1* Ann draws Rope [rope].
         2  Bo takes Rope [rope].
         3* Ann searches the gear deck and finds Foghorn [horn].
         4* Bo searches the gear deck and finds no card named key.
         5* Ann searches the gear deck and finds no card named gull.
         6* Ann searches the road deck and finds no card named gull.
      A * marks a revelation. You can take back 0 moves.

      """
    expect play(
      "search bo gear flare\nopen bo box\nsearch bo gear gull\nreturn flare bottom\n"
        + "search ann gear flare\nopen ann note\nsearch ann road gull\nsearch ann gear gull\n"
        + "discard horn\nsearch bo gear gull\nundo\nsearch bo gear key\nok\ntable\n"
    ) == """
      {welcome(loft)}Your last move was number 6: Ann searches the road deck and finds no card named gull.
      Bo searches the gear deck and finds no card named flare.
      Bo opens the box envelope.
      Bo finds Flare [flare], which belongs to the gear deck.
      The gear deck has no card by that name.
      Flare [flare] goes on the bottom of its deck.
      Ann searches the gear deck and finds Flare [flare].
      Ann opens the note envelope.
      The gear deck gains 1 card, unseen, and is shuffled.
      The road deck has no card by that name.
      Ann searches the gear deck and finds no card named gull.
      Foghorn [horn] is discarded.
      The gear deck has no card by that name.
      Taken back: Foghorn [horn] is discarded.
      Bo searches the gear deck and finds Gate Key [key].
      Noted. Nothing so far will be repeated.
      Deck gear: 2 cards face down
      Deck road: 1 card face down
      Ann holds: Flare [flare], Foghorn [horn]
      Bo holds: Gate Key [key], Rope [rope]
      Envelope note: opened
      Envelope box: opened
      Destroyed: nothing

      """
  })
}

test "a miss that was made before, even in another sitting, doesn't stop undo" with scenarios {
  with_game(loft, () => {
    _ = play("draw ann gear\nsearch ann gear key\nok")
    expect play("destroy rope\nsearch {each("ann gear key", "bo gear [KEY]")}\nundo")
      .ends_with("is destroyed.\n{not_in_gear}Taken back: Rope [rope] is destroyed.\n")
  })
}

test "a search for a word that could never be a name leaves no trace" with scenarios {
  word = each("oil:", "oil\u{1b}[D", "this", "[]", "lamp\u{ad}oil")
  with_game(loft, () => {
    _ = play("draw ann gear\nok\ndestroy rope")
    saved = read_file_bytes("game/campaign.save")
    expect play("search bo gear {word}").ends_with("is destroyed.\n{not_in_gear}")
    expect read_file_bytes("game/campaign.save") == saved
    expect play("undo").ends_with("Taken back: Rope [rope] is destroyed.\n")
  })
}

test "a search that rules out a hidden card stops undo and is repeated, whatever the name was"
    with scenarios {
  name = each("key", "ferry", "zebra")  // In the envelope, in another deck, and nowhere.
  with_game(shed, () => {
    _ = play("draw ann gear\nok\ndiscard rope")
    miss = "Bo searches the gear deck and finds no card named {name}.\n"
    expect play("search bo gear {name}\nundo") == """
      {welcome(shed)}Your last move was number 2: Tarred Rope [rope] is discarded.
      {miss}The last move revealed something, so it can't be taken back.

      """
    expect play("history") == """
      {welcome(shed)}{restart_banner}Bo searches the gear deck and finds no card named {name}.
      Your last move was number 3: Bo searches the gear deck and finds no card named {name}.
         1* Ann draws Tarred Rope [rope].
         2  Tarred Rope [rope] is discarded.
         3* {miss}A * marks a revelation. You can take back 0 moves.

      """
  })
}

test "whatever fails, the answer to a search is only shown once it's saved" with scenarios {
  (name, found) = each(("net", "Net [net]"), ("key", "no card named key"))
  answer = "Bo searches the gear deck and finds {found}.\n"
  with_game(shed, () => {
    shown = simulate(() => run_command("play game", input: "search bo gear {name}")).stdout
    expect "{welcome(shed)}{answer}".starts_with(shown)
    power_loss()
    restart = play("")
    if shown.size > welcome(shed).size or restart != welcome(shed) {
      expect restart
        == "{welcome(shed)}{restart_banner}{answer}Your last move was number 1: {answer}"
    }
  })
}

// An earlier build made this save of the sample, and showed these cards for the lines below.
const earlier_save: [u8] = embed "../test/golden/earlier.save"
const earlier_output: [u8] = embed "../test/golden/earlier.txt"

test "a campaign from an earlier build carries on, with the same cards to come" with scenarios {
  on_machine(() => {
    write_file("game/campaign.save", earlier_save)
    lines = "undo\nundo\nshuffle nights\npeek nights 7\npeek gear 2\ntable\nhistory\n"
    expect play(lines).bytes == earlier_output
  })
}

// Earlier builds started this campaign, with names that a file can no longer have, and saved Ann's
// search for key, which found nothing.
const attic_save: [u8] = embed "../test/golden/attic.save"

test "a campaign from an earlier build plays on with the names that it has" with scenarios {
  (name, title) = each(("lamp\u{ad}oil", "Lamp Oil"), ("big\u{a0}net", "Big Net"))
  on_machine(() => {
    write_file("game/campaign.save", attic_save)
    label = "{title} [{name}]"
    expect play("search ann gear {name}\ndiscard {name}")
      .ends_with("Ann searches the gear deck and finds {label}.\n{label} is discarded.\n")
  })
}

test "a miss from an earlier build keeps its words, and rules out no name" with scenarios {
  on_machine(() => {
    write_file("game/campaign.save", attic_save)
    expect play("search bo gear key\nhistory") == """
      The Attic. Type help for the commands.
      {restart_banner}The gear deck has no card by that name.
      Your last move was number 1: The gear deck has no card by that name.
      Bo searches the gear deck and finds no card named key.
         1* The gear deck has no card by that name.
         2* Bo searches the gear deck and finds no card named key.
      A * marks a revelation. You can take back 0 moves.

      """
  })
}

test "a colon or a control character is no name in an earlier campaign either" with scenarios {
  word = each("oil:", "oil\u{1b}[D")
  on_machine(() => {
    write_file("game/campaign.save", attic_save)
    expect play("shuffle gear\nsearch ann gear {word}\nundo")
      .ends_with("{not_in_gear}Taken back: The gear deck is shuffled.\n")
  })
}

test "a second window is turned away until the first has died" with scenarios {
  with_game(storm, () => {
    first = start_command("play game", has_terminal: true)
    type_line(first, "draw ann plot", "Look up.")
    expect first.stdout().ends_with("(ok when read) > ")
    expect run_command("play game", input: "draw bo plot\n")
      == failure("\"game\" is being played in another window")
    first.signal(:kill)
    expect play("table").contains("Ann holds: Omen [omen]\nBo holds: nothing\n")
  })
}

test "a missing or damaged save is reported, and left alone" with scenarios {
  with_game(storm, () => {
    expect run_command("play nowhere") == failure("\"nowhere\": no such file or folder")
    write_file("empty/other", "")
    expect run_command("play empty") == failure("\"empty\" has no campaign")
    write_file("game/campaign.save", "junk")
    expect run_command("play game")
      == failure("\"game\" has a damaged save, or one from a newer version")
    expect read_file_bytes("game/campaign.save") == "junk".bytes
  })
}

test "every restart repeats each reveal in full, until the players say ok" with scenarios {
  with_game(storm, () => {
    reveals = play("draw ann plot\ndraw bo plot\n").trim_prefix(welcome(storm))
    expect reveals.contains("Look up.") and reveals.contains("Surprise!")
    _ = play("discard omen\nquit\n")
    last_move = "Your last move was number 3: Omen [omen] is discarded.\n"
    expect play("") == "{welcome(storm)}{restart_banner}{reveals}{last_move}"
    expect play("ok").ends_with("Noted. Nothing so far will be repeated.\n")
    expect play("") == "{welcome(storm)}{last_move}"

    // Saying ok isn't a move, so it neither stops undo nor is taken back by it.
    expect play("undo").contains("Taken back: Omen [omen] is discarded.")
    expect not play("").contains(restart_banner)
  })
}

type WayOut = end_of_input | quit | ctrl_c | hang_up | terminate | kill

test "no way of leaving a sitting counts as ok, at a terminal or in a pipe" with scenarios {
  (way_out, has_terminal) = (each(WayOut.all), each(true, false))
  with_game(storm, () => {
    process = start_command("play game", has_terminal: has_terminal)
    type_line(process, "draw ann plot", "Look up.")
    match way_out {
      :end_of_input => process.close_input()
      :quit => process.type_text("quit\n")
      :ctrl_c => process.signal(:int)
      :hang_up => process.signal(:hup)
      :terminate => process.signal(:term)
      :kill => process.signal(:kill)
    }

    expect process.wait_for_exit(1s) is not none
    expect play("")
      .starts_with("{welcome(storm)}{restart_banner}Ann draws Omen [omen].\n  | Look up.\n")
  })
}

test "at a terminal, the prompt asks for ok until it's typed" with scenarios {
  with_game(storm, () => {
    result = run_command("play game", input: "peek plot\n\nokay\nok\n", has_terminal: true)
    asking = "(ok when read) > "
    expect result == CommandResult {
      stdout: """
        {welcome(storm)}> You peek at Omen [omen].
          | Look up.
        {asking}{asking}That isn't a command. Type help for a list.
        {asking}Noted. Nothing so far will be repeated.
        >{" "}

        """,
    }
  })
}

test "a reveal that couldn't be printed stands, and an ok that was typed ahead is ignored"
    with scenarios {
  with_game(storm, () => {
    process = start_command("play game")
    expect becomes_true(1s, () => process.stdout() == welcome(storm))
    process.close_output()
    process.type_text("draw ann plot\nok\n")
    expect process.wait_for_exit(1s) == 1
    expect play("")
      .starts_with("{welcome(storm)}{restart_banner}Ann draws Omen [omen].\n  | Look up.\n")
  })
}

// The number of moves that have been made, going by what a restart prints.
fn moves_made(restart: Str) -> Int {
  (_, some(rest)) = restart.cut_text("Your last move was number ") else return 0
  rest.cut(':').0.to_int() else panic("the number is followed by a colon")
}

test "whatever fails, what was shown is repeated, and the cards to come are the same"
    with scenarios {
  // Each of these is a revelation. The third opens an envelope, shuffles a deck and draws from it.
  moves: List<Text> = ["peek loot", "draw ann plot", "draw bo plot", "draw ann loot 2"]
  look = "peek loot 20\nhistory\ntable\n"
  with_game(storm, () => {
    write_file("twin/campaign.save", read_file_bytes("game/campaign.save") else panic("it's new"))
    undisturbed = run_command("play twin", input: moves.join("\n")).stdout

    shown = simulate(() => run_command("play game", input: moves.join("\n"))).stdout
    expect undisturbed.starts_with(shown)
    restart = play("")
    expect restart.replace(restart_banner, "").starts_with(shown)

    // What the restart showed is as safe as what the first run did.
    power_loss()
    expect play("") == restart

    _ = play(moves[moves_made(restart)..].join("\n"))
    expect play(look) == run_command("play twin", input: look).stdout
  })
}

test "whatever fails, an outcome that was shown can't be swapped for another" with scenarios {
  with_game(ford, () => {
    _ = play("draw ann road\nchoose swim\ndraw ann road\nok")
    shown = simulate(() => run_command("play game", input: "choose knock")).stdout
    power_loss()
    retry = play("undo\nchoose wait\ncard gate")
    has_knocked = retry.contains("{restart_banner}Ann chooses knock")
    expect has_knocked or not shown.contains("Ann chooses")
    expect retry.contains("A note slides under the door.") == has_knocked
    expect retry.contains("Ann chooses wait") == not has_knocked
  })
}

test "a choice that can't be saved isn't shown, and still waits" with scenarios {
  with_game(ford, () => {
    _ = play("draw ann road")
    process = start_command("play game")
    expect becomes_true(1s, () => process.stdout().ends_with(ferry_waits))
    restart = process.stdout()
    set_disk_fault(each(:full, :error))
    process.type_text("choose swim\n")
    expect process.wait_for_exit(1s) == 1 and process.stdout() == restart
    set_disk_fault(:ok)
    expect play("") == restart
  })
}

test "a move, an undo or an ok is saved whole or not at all" with scenarios {
  input = each("draw bo plot", "undo", "ok")
  with_game(storm, () => {
    _ = play("draw ann plot\ndiscard omen")
    check_all_or_nothing("play game", input: input, reads: ["play game"])
  })
}

test "a new campaign is saved whole or not at all" with scenarios {
  on_machine(() => {
    _ = simulate(() => run_command("new lighthouse.txt game Ann"))
    again = run_command("new lighthouse.txt game Ann")
    expect again.exit_code == 0 or again == failure("\"game\" already has a campaign")
    expect play("draw ann story").contains("Landfall")
    power_loss()
    expect play("").contains("Landfall")
  })
}

test "a draw that can't be saved isn't shown" with scenarios {
  with_game(storm, () => {
    process = start_command("play game")
    expect becomes_true(1s, () => process.stdout() == welcome(storm))
    set_disk_fault(each(:full, :error))
    process.type_text("draw ann plot\n")
    expect process.wait_for_exit(1s) == 1
    expect process.stdout() == welcome(storm)
    expect process.stderr().contains("couldn't save") and not process.stderr().contains("Omen")
    set_disk_fault(:ok)
    expect play("draw ann plot").contains("Ann draws Omen")
  })
}

test "two sittings at once act as if one came after the other" with scenarios {
  with_game(
    storm,
    () => check_concurrent(
      "play game",
      "play game",
      reads: ["play game"],
      busy: ["another window"],
      first_input: "draw ann plot",
      second_input: "peek plot 1",
    ),
  )
}

test "of two new campaigns in one folder, only one starts" with scenarios {
  on_machine(() => {
    write_file("other.txt", "campaign Other")
    check_concurrent(
      "new lighthouse.txt game Ann",
      "new other.txt game Bo",
      reads: ["play game"],
      busy: ["another window"],
    )
  })
}
