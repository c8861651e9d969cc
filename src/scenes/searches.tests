// What players see when they search a deck, and when they miss.
import server/scenarios { read_file_bytes }
import ../main { play, restart_banner, welcome, with_game }
import ./samples { not_in_gear, shed }

test "cards are searched for, taken back and repeated, over five sittings" with scenarios {
  with_game(shed, () => {
    expect play("search ann gear HORN\nundo\ntable") == """
      {welcome(shed)}Ann searches the gear deck and finds Foghorn [horn].
        | Something always answers.
        | When drawn: draw from road.
        | Option blow: Blow it.
      The last move revealed something, so it can't be taken back.
      Deck gear: 4 cards face down
      Deck road: 1 card face down
      Ann holds: Foghorn [horn]
      Bo holds: nothing
      Envelope note: sealed. Open at dusk.
      Destroyed: nothing

      """
    expect play("ok\npeek gear 3\nok\nsearch bo gear oil\ntable\nundo\ntable") == """
      {welcome(shed)}{restart_banner}Ann searches the gear deck and finds Foghorn [horn].
        | Something always answers.
        | When drawn: draw from road.
        | Option blow: Blow it.
      Your last move was number 1: Ann searches the gear deck and finds Foghorn [horn].
      Noted. Nothing so far will be repeated.
      You peek at Tarred Rope [rope].
        | Forty feet.
      You peek at Lamp Oil [oil].
      You peek at Axe [axe].
      Noted. Nothing so far will be repeated.
      Bo searches the gear deck and finds Lamp Oil [oil].
      Deck gear: Tarred Rope [rope], Axe [axe], 1 card face down
      Deck road: 1 card face down
      Ann holds: Foghorn [horn]
      Bo holds: Lamp Oil [oil]
      Envelope note: sealed. Open at dusk.
      Destroyed: nothing
      Taken back: Bo searches the gear deck and finds Lamp Oil [oil].
      Deck gear: Tarred Rope [rope], Lamp Oil [oil], Axe [axe], 1 card face down
      Deck road: 1 card face down
      Ann holds: Foghorn [horn]
      Bo holds: nothing
      Envelope note: sealed. Open at dusk.
      Destroyed: nothing

      """
    expect play(
      "draw ann gear\ndiscard rope\nsearch bo gear rope\nsearch bo gear horn\n"
        + "search bo road oil\ndestroy horn\nsearch bo gear horn\nundo\nundo\nundo\ntable"
    ) == """
      {welcome(shed)}Your last move was number 2: You peek at Tarred Rope [rope].
      Ann draws Tarred Rope [rope].
        | Forty feet.
      Tarred Rope [rope] is discarded.
      The gear deck has no card by that name.
      The gear deck has no card by that name.
      The road deck has no card by that name.
      Foghorn [horn] is destroyed.
      The gear deck has no card by that name.
      Taken back: Foghorn [horn] is destroyed.
      Taken back: Tarred Rope [rope] is discarded.
      Taken back: Ann draws Tarred Rope [rope].
      Deck gear: Tarred Rope [rope], Lamp Oil [oil], Axe [axe], 1 card face down
      Deck road: 1 card face down
      Ann holds: Foghorn [horn]
      Bo holds: nothing
      Envelope note: sealed. Open at dusk.
      Destroyed: nothing

      """
    expect play(
      "search ann gear\nsearch cy gear net\nsearch ann shed net\ndraw ann road\n"
        + "search ann gear net\nchoose swim\nsearch bo gear net\nok\nhistory"
    ) == """
      {welcome(shed)}Your last move was number 2: You peek at Tarred Rope [rope].
      Type it as: search PLAYER DECK CARD
      There's no such player. The players are Ann, Bo.
      There's no such deck. Type table for a list.
      Ann draws The Ferryman [ferry].
        | Option pay (needs net): Give him the net.
        | Option swim: Swim for it.
      Ann must choose for The Ferryman [ferry]: pay, swim.
      Ann must choose for The Ferryman [ferry]: pay, swim.
      Ann chooses swim for The Ferryman [ferry].
      Bo searches the gear deck and finds Net [net].
      Noted. Nothing so far will be repeated.
         1* Ann searches the gear deck and finds Foghorn [horn].
         2* You peek at Tarred Rope [rope].
            You peek at Lamp Oil [oil].
            You peek at Axe [axe].
         3* Ann draws The Ferryman [ferry].
         4* Ann chooses swim for The Ferryman [ferry].
         5* Bo searches the gear deck and finds Net [net].
      A * marks a revelation. You can take back 0 moves.

      """
    expect play("open ann note\nsearch bo gear key\nsearch ann gear axe\nundo\nok\ntable") == """
      {welcome(shed)}Your last move was number 5: Bo searches the gear deck and finds Net [net].
      Ann opens the note envelope.
      The gear deck gains 1 card, unseen, and is shuffled.
      Bo searches the gear deck and finds Gate Key [key].
      Ann searches the gear deck and finds Axe [axe].
      The last move revealed something, so it can't be taken back.
      Noted. Nothing so far will be repeated.
      Deck gear: 2 cards face down
      Deck road: nothing
      Ann holds: Axe [axe], The Ferryman [ferry], Foghorn [horn]
      Bo holds: Gate Key [key], Net [net]
      Envelope note: opened
      Destroyed: nothing

      """
  })
}

test "a search that rules out a hidden card stops undo and is repeated, whatever the name was"
    with scenarios {
  name = each("key", "ferry", "zebra")  // In the envelope, in another deck, and nowhere.
  with_game(shed, () => {
    _ = play("draw ann gear\nok\ndiscard rope")
    miss = "Bo searches the gear deck and finds no card named {name}.\n"
    expect play("search bo gear {name}\nundo") == """
      {welcome(shed)}Your last move was number 2: Tarred Rope [rope] is discarded.
      {miss}The last move revealed something, so it can't be taken back.

      """
    expect play("history") == """
      {welcome(shed)}{restart_banner}Bo searches the gear deck and finds no card named {name}.
      Your last move was number 3: Bo searches the gear deck and finds no card named {name}.
         1* Ann draws Tarred Rope [rope].
         2  Tarred Rope [rope] is discarded.
         3* {miss}A * marks a revelation. You can take back 0 moves.

      """
  })
}

const loft = """
  campaign The Loft
  deck gear in order
  card rope: Rope
  card horn: Foghorn
    > Something always answers.
  card oil: Lamp Oil
  card axe: Axe
  deck road in order
  card ford: The Ford
  envelope note: Open at dusk.
  card key into gear: Gate Key
  envelope box: Open at dawn.
  card flare for gear: Flare
  """

const bracketed_lines = "draw ann gear\ndestroy [rope]\nundo\ngive [Rope] bo\ncard [horn]\n"
  + "search ann gear [horn]\ncard [horn]\nsearch bo gear [rope]\nok\n"

test "a card's name can be typed in its brackets" with scenarios {
  with_game(loft, () => {
    expect play(bracketed_lines) == """
      {welcome(loft)}Ann draws Rope [rope].
      Rope [rope] is destroyed.
      Taken back: Rope [rope] is destroyed.
      Bo takes Rope [rope].
      You haven't seen a card by that name. A card's name is in [brackets].
      Ann searches the gear deck and finds Foghorn [horn].
        | Something always answers.
      Foghorn [horn] is in Ann's hand.
        | Something always answers.
      The gear deck has no card by that name.
      Noted. Nothing so far will be repeated.

      """
  })
}

test "misses are named, repeated, remembered and forgotten, over three sittings" with scenarios {
  with_game(loft, () => {
    _ = play(bracketed_lines)
    expect play(
      "search bo gear KEY\nsearch ann gear [gull]\ndestroy rope\nsearch ann gear key\n"
        + "search bo gear gull\nsearch bo gear oil:\nsearch bo gear oil\u{1b}[D\nundo\n"
    ) == """
      {welcome(loft)}Your last move was number 3: Ann searches the gear deck and finds Foghorn [horn].
      Bo searches the gear deck and finds no card named key.
      Ann searches the gear deck and finds no card named gull.
      Rope [rope] is destroyed.
      {not_in_gear.repeat(4)}Taken back: Rope [rope] is destroyed.

      """
    expect play(
      "ok\nshuffle gear\nsearch ann gear gull\nundo\nsearch ann road gull\nundo\nok\nhistory\n"
    ) == """
      {welcome(loft)}{restart_banner}Bo searches the gear deck and finds no card named key.
      Ann searches the gear deck and finds no card named gull.
      Your last move was number 5: Ann searches the gear deck and finds no card named gull.
      Noted. Nothing so far will be repeated.
      The gear deck is shuffled.
      The gear deck has no card by that name.
      Taken back: The gear deck is shuffled.
      Ann searches the road deck and finds no card named gull.
      The last move revealed something, so it can't be taken back.
      Noted. Nothing so far will be repeated.
         1* Ann draws Rope [rope].
         2  Bo takes Rope [rope].
         3* Ann searches the gear deck and finds Foghorn [horn].
         4* Bo searches the gear deck and finds no card named key.
         5* Ann searches the gear deck and finds no card named gull.
         6* Ann searches the road deck and finds no card named gull.
      A * marks a revelation. You can take back 0 moves.

      """
    expect play(
      "search bo gear flare\nopen bo box\nsearch bo gear gull\nreturn flare bottom\n"
        + "search ann gear flare\nopen ann note\nsearch ann road gull\nsearch ann gear gull\n"
        + "discard horn\nsearch bo gear gull\nundo\nsearch bo gear key\nok\ntable\n"
    ) == """
      {welcome(loft)}Your last move was number 6: Ann searches the road deck and finds no card named gull.
      Bo searches the gear deck and finds no card named flare.
      Bo opens the box envelope.
      Bo finds Flare [flare], which belongs to the gear deck.
      The gear deck has no card by that name.
      Flare [flare] goes on the bottom of its deck.
      Ann searches the gear deck and finds Flare [flare].
      Ann opens the note envelope.
      The gear deck gains 1 card, unseen, and is shuffled.
      The road deck has no card by that name.
      Ann searches the gear deck and finds no card named gull.
      Foghorn [horn] is discarded.
      The gear deck has no card by that name.
      Taken back: Foghorn [horn] is discarded.
      Bo searches the gear deck and finds Gate Key [key].
      Noted. Nothing so far will be repeated.
      Deck gear: 2 cards face down
      Deck road: 1 card face down
      Ann holds: Flare [flare], Foghorn [horn]
      Bo holds: Gate Key [key], Rope [rope]
      Envelope note: opened
      Envelope box: opened
      Destroyed: nothing

      """
  })
}

test "a miss that was made before, even in another sitting, doesn't stop undo" with scenarios {
  with_game(loft, () => {
    _ = play("draw ann gear\nsearch ann gear key\nok")
    expect play("destroy rope\nsearch {each("ann gear key", "bo gear [KEY]")}\nundo")
      .ends_with("is destroyed.\n{not_in_gear}Taken back: Rope [rope] is destroyed.\n")
  })
}

test "a search for a word that could never be a name leaves no trace" with scenarios {
  word = each("oil:", "oil\u{1b}[D", "this", "[]", "lamp\u{ad}oil")
  with_game(loft, () => {
    _ = play("draw ann gear\nok\ndestroy rope")
    saved = read_file_bytes("game/campaign.save")
    expect play("search bo gear {word}").ends_with("is destroyed.\n{not_in_gear}")
    expect read_file_bytes("game/campaign.save") == saved
    expect play("undo").ends_with("Taken back: Rope [rope] is destroyed.\n")
  })
}
