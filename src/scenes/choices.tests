// What players see when cards and letters have options.
import server/scenarios
import ../main { play, restart_banner, welcome, with_game }
import ./samples { ferry_waits, ford }

test "the waiting line ends the welcome, the table, a move and an undo, and nothing else"
    with scenarios {
  with_game(ford, () => {
    expect play("draw ann road 2").ends_with("  | Option knock: Knock.\n{ferry_waits}")
    expect play("table").ends_with("Destroyed: nothing\n{ferry_waits}")
    expect play("ok\nseen\nhistory\nhelp\ncard ferry\nenvelope note").count(ferry_waits) == 1
    expect play("destroy ferry\ndestroy ferry\nundo\nundo\ndraw cy road\npeek road 9") == """
      {welcome(ford)}Your last move was number 1: Ann draws The Ferryman [ferry].
      {ferry_waits}The Ferryman [ferry] is destroyed.
      {ferry_waits}The Ferryman [ferry] has left play forever.
      Taken back: The Ferryman [ferry] is destroyed.
      {ferry_waits}The last move revealed something, so it can't be taken back.
      There's no such player. The players are Ann, Bo.
      {ferry_waits}
      """
  })
}

test "choices are made, taken back, repeated and read again, over five sittings" with scenarios {
  with_game(ford, () => {
    expect play(
      "choose swim\npeek road\nok\ndraw ann road\nundo\nchoose swim\n"
        + "draw ann road\ndraw bo road\npeek loot\nopen bo note\nchoose knock\nchoose pay\ntable"
    ) == """
      {welcome(ford)}There's no choice to make.
      You peek at The Ferryman [ferry].
        | He holds out a hand.
        | When drawn: discard ferry.
        | Option pay (needs coin): Pay him.
        | Option swim: Swim for it.
      Noted. Nothing so far will be repeated.
      Ann draws The Ferryman [ferry].
        | He holds out a hand.
        | When drawn: discard ferry.
        | Option pay (needs coin): Pay him.
        | Option swim: Swim for it.
      The Ferryman [ferry] is discarded.
      Ann must choose for The Ferryman [ferry]: pay, swim.
      Taken back: Ann draws The Ferryman [ferry].
                  The Ferryman [ferry] is discarded.
      There's no choice to make.
      Ann draws The Ferryman [ferry].
        | He holds out a hand.
        | When drawn: discard ferry.
        | Option pay (needs coin): Pay him.
        | Option swim: Swim for it.
      The Ferryman [ferry] is discarded.
      Ann must choose for The Ferryman [ferry]: pay, swim.
      Ann must choose for The Ferryman [ferry]: pay, swim.
      Ann must choose for The Ferryman [ferry]: pay, swim.
      Ann must choose for The Ferryman [ferry]: pay, swim.
      Ann must choose for The Ferryman [ferry]: pay, swim.
      That option needs coin in a hand.
      Deck road: 2 cards face down
        Discards: The Ferryman [ferry]
      Deck loot: 1 card face down
      Ann holds: nothing
      Bo holds: nothing
      Envelope note: locked. Wait until you are told.
      Destroyed: nothing
      Ann must choose for The Ferryman [ferry]: pay, swim.

      """
    expect play("choose SWIM\nundo\ncard ferry") == """
      {welcome(ford)}Your last move was number 2: Ann draws The Ferryman [ferry].
      Ann must choose for The Ferryman [ferry]: pay, swim.
      Ann chooses swim for The Ferryman [ferry].
        | Something glints in the mud.
        | When chosen: draw from loot.
      Ann draws Old Coin [coin].
      The last move revealed something, so it can't be taken back.
      The Ferryman [ferry] is in the road discard pile.
        | He holds out a hand.
        | When drawn: discard ferry.
        | Option pay (needs coin): Pay him.
        | Option swim: Swim for it.
        |   Something glints in the mud.
        |   When chosen: draw from loot.

      """
    expect play(
      "ok\nreturn ferry top\ndraw bo road\nchoose swim\nundo\n"
        + "discard coin\nchoose pay\nundo\nchoose pay\nundo\nok"
    ) == """
      {welcome(ford)}{restart_banner}Ann chooses swim for The Ferryman [ferry].
        | Something glints in the mud.
        | When chosen: draw from loot.
      Ann draws Old Coin [coin].
      Your last move was number 3: Ann chooses swim for The Ferryman [ferry].
      Noted. Nothing so far will be repeated.
      The Ferryman [ferry] goes on the top of its deck.
      Bo draws The Ferryman [ferry].
        | He holds out a hand.
        | When drawn: discard ferry.
        | Option pay (needs coin): Pay him.
        | Option swim: Swim for it.
      The Ferryman [ferry] is discarded.
      Bo must choose for The Ferryman [ferry]: pay, swim.
      Bo chooses swim for The Ferryman [ferry].
        | Something glints in the mud.
        | When chosen: draw from loot.
      The loot deck is empty, so nothing is drawn.
      Taken back: Bo chooses swim for The Ferryman [ferry].
                  The loot deck is empty, so nothing is drawn.
      Bo must choose for The Ferryman [ferry]: pay, swim.
      Old Coin [coin] is discarded.
      Bo must choose for The Ferryman [ferry]: pay, swim.
      That option needs coin in a hand.
      Taken back: Old Coin [coin] is discarded.
      Bo must choose for The Ferryman [ferry]: pay, swim.
      Bo chooses pay for The Ferryman [ferry].
        | He rows you over.
        | When chosen: destroy coin.
      Old Coin [coin] is destroyed.
      The last move revealed something, so it can't be taken back.
      Noted. Nothing so far will be repeated.

      """
    expect play(
      "draw ann road 2\ndestroy dog\nchoose pat\n" + "choose knock\nchoose wait\nundo\nok"
    ) == """
      {welcome(ford)}Your last move was number 6: Bo chooses pay for The Ferryman [ferry].
      Ann draws A Toll Gate [gate].
        | Option wait: Sit down.
        | Option knock: Knock.
      Ann draws A Dog [dog].
        | Option pat: Pat it.
        | Option wait: Stand still.
      Ann must choose for A Toll Gate [gate]: wait, knock.
      A Dog [dog] is destroyed.
      Ann must choose for A Toll Gate [gate]: wait, knock.
      Ann must choose for A Toll Gate [gate]: wait, knock.
      Ann chooses knock for A Toll Gate [gate].
        | A note slides under the door.
        | When chosen: open note, destroy gate.
      Ann opens the note envelope.
        | Friend or foe?
        | Option friend: Say friend.
        | Option foe: Say foe.
      Ann finds Gate Key [key], which belongs to the loot deck.
        | Option turn: Turn it.
      A Toll Gate [gate] is destroyed.
      Ann must choose for A Dog [dog]: pat, wait.
      Ann chooses wait for A Dog [dog].
      Ann must choose for the note envelope: friend, foe.
      The last move revealed something, so it can't be taken back.
      Noted. Nothing so far will be repeated.

      """
    expect play("choose friend\nenvelope note\nchoose turn\nhistory") == """
      {welcome(ford)}Your last move was number 10: Ann chooses wait for A Dog [dog].
      Ann must choose for the note envelope: friend, foe.
      Ann chooses friend for the note envelope.
        | The gate swings open.
        | When chosen: discard key.
      Gate Key [key] is discarded.
      The note envelope says:
        | Friend or foe?
        | Option friend: Say friend.
        |   The gate swings open.
        |   When chosen: discard key.
        | Option foe: Say foe.
      There's no choice to make.
         1* You peek at The Ferryman [ferry].
         2  Ann draws The Ferryman [ferry].
            The Ferryman [ferry] is discarded.
         3* Ann chooses swim for The Ferryman [ferry].
            Ann draws Old Coin [coin].
         4  The Ferryman [ferry] goes on the top of its deck.
         5  Bo draws The Ferryman [ferry].
            The Ferryman [ferry] is discarded.
         6* Bo chooses pay for The Ferryman [ferry].
            Old Coin [coin] is destroyed.
         7* Ann draws A Toll Gate [gate].
            Ann draws A Dog [dog].
         8  A Dog [dog] is destroyed.
         9* Ann chooses knock for A Toll Gate [gate].
            Ann opens the note envelope.
            Ann finds Gate Key [key], which belongs to the loot deck.
            A Toll Gate [gate] is destroyed.
        10* Ann chooses wait for A Dog [dog].
        11* Ann chooses friend for the note envelope.
            Gate Key [key] is discarded.
      A * marks a revelation. You can take back 0 moves.

      """
  })
}
