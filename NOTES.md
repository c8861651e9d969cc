# Notes

## Rules that must always hold
1. We're never shown anything that hasn't been saved, with all of its consequences.
2. Killing the program never changes a card that we were shown or are about to draw.
3. We can take back every move since the last one that revealed something, and none before it. A
   miss, which is a search that finds nothing, reveals nothing if it only repeats what an earlier
   one told us.
4. Until we type `ok`, a restart repeats every reveal, including who missed which name in which deck.
5. Every card is in exactly one deck, hand, envelope or discard pile, and never in another deck than
   its own, or in another deck's discard pile.
6. A destroyed card never comes back into play, even by a search, unless we take back the move that
   destroyed it.
7. Only a move that's saved and stops undo tells us anything about the hidden cards or the sealed
   letters, and only choosing an option tells us anything about its outcome. We learn nothing from
   a view, the welcome, a move that we can take back or one that's refused, whatever names we try.
   Another campaign from the same file tells us nothing about the shuffles.
8. Once we've seen a new outcome, no undo, kill or restart lets us answer that choice differently.
9. A waiting choice can always be answered, and only ends when we answer it or take back the move
   that left it.
10. A search moves only the card that we named, never out of a sealed envelope, and leaves the others
    in their order.

## Other rules
- Cards that have left play forever are in one more discard pile, "destroyed", from which no move
  takes them.
- Hands aren't secret. The players share one screen, so a card that one has seen, all have seen.
- Turning over any face-down card is a revelation, even one that the players could have worked out,
  such as a deck's only card.
- The companion keeps the cards, and doesn't referee. Players may peek, search, shuffle or destroy
  when they like, except that they can't peek or search while a choice waits, and the history shows
  that they did.
- A card that was peeked at, or returned to a deck, is known until that deck is shuffled. Drawing it
  can be undone, unless its effects reveal something. Searching it out can always be undone.
- Except by a search, players can only move a named card that's in a hand or a discard pile.
- A search looks in the deck alone, and not in its discards. It doesn't shuffle the deck, whose known
  cards stay known.
- A miss is a revelation if a card could have that name, no card by that name has been seen, the
  deck has a card that hasn't been seen, and nobody has missed that name there since an envelope
  last added cards to it. It's then told with its player, its deck and the typed name, in lower case
  and without its brackets. Otherwise the players already know the answer, so it's refused, with
  "The gear deck has no card by that name."
- A miss that an earlier build saved has the refusal's words, and rules out no name.
- No card could be named `this`, or have an empty name, or one with a colon, a control character, a
  space or an invisible character that `check` refuses. Those last two are possible in a campaign
  that an earlier build started, so there such a miss can be a revelation.
- A draw or a peek of more cards than the deck has is refused. Discards never go back by themselves.
- Effects never refuse a move. A draw from an empty deck says so. Opening an open envelope,
  discarding a card that's in no hand and destroying a destroyed card do nothing.
- An effect destroys a card wherever it is, even in a sealed envelope. If it was face down, it's
  shown.
- A card's effects happen, and its options leave a choice, each time it's drawn, but only once in
  the chain that one draw, envelope or outcome sets off. A peek doesn't set them off, and nor does
  finding the card in an envelope or by a search.
- A card's effects and options are printed with its text, so they show the names of the cards that
  they mention or need. Its outcomes are only printed when they're chosen, and afterward by `card`
  and `envelope`.
- A move that leaves a choice still finishes. Choices queue in the order that their cards and
  letters were shown, wherever the cards go afterward.
- While a choice waits, a line about the oldest ends the welcome, `table`, and the answer to each
  successful move or undo. A correctly typed `draw`, `peek`, `search` or `open` gets that line
  alone, even if there's another reason to refuse it.
- `choose` answers the oldest choice, and its effects happen for the player who was asked. A card
  that the option needs may be in any player's hand, and stays there unless an effect moves it.
- The first choosing of an option in a campaign is a revelation, even if its outcome is empty.
  Choosing it again can be undone, unless its effects reveal something, and that choice then waits
  first again. Undoing any move removes the choices that it left.
- Finding a card in an envelope names the deck that it belongs to.
- An envelope that adds cards to a deck shuffles that deck, even one that started in order.
- One pair of brackets comes off a card's name when it's typed. `check` accepts a card named `[odd]`,
  and players type it as it's printed, `[[odd]]`.
- A card that hasn't been seen gets the same answer as one that doesn't exist, unless a search finds
  it.
- A campaign keeps its own copy of the definitions, so later edits to the file don't reach it.
- The publisher's file can't have control characters, line separators or marks that change the
  direction of text, even in a comment. Only a comment may have a tab inside its line.
- Any kind of space, such as a no-break one, ends a name in the publisher's file. The name of a
  deck, an envelope or an option may have invisible characters, and players then have to paste it.
  So may a card's, in a campaign that an earlier build started.
- An option may be named `this`, though a card may not.
- Each player has a one-word name, and no two differ only in case.
- One window plays a campaign at a time. Another waits 2 seconds, and then gives up.
- Play starts by saving, so it needs a disk that can be written. If a save fails, the program shows
  nothing and exits, and the next start says which move was the last.
- `ok` isn't a move, so undo ignores it. `quit`, Ctrl-D and Ctrl-C don't count as `ok`.
