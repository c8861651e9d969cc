# Notes

## Rules that must always hold
1. We're never shown anything that hasn't been saved, with all of its consequences.
2. Killing the program never changes a card that we were shown or are about to draw.
3. We can take back every move since the last one that revealed something, and none before it. A
   miss, which is a search that finds nothing, reveals nothing if it only repeats what an earlier
   one told us.
4. Until we type `ok`, a restart repeats every reveal, including who missed which name in which
   deck.
5. Every card is in exactly one deck, hand, envelope or discard pile, and never in another deck than
   its own, or in another deck's discard pile.
6. A destroyed card never comes back into play, even by a search, unless we take back the move that
   destroyed it.
7. Only a move that's saved and stops undo tells us anything about the hidden cards or the sealed
   letters, and only choosing an option tells us anything about its outcome. We learn nothing from a
   view, the welcome, a move that we can take back or one that's refused, whatever names we try.
   Another campaign from the same file tells us nothing about the shuffles.
8. Once we've seen a new outcome, no undo, kill or restart lets us answer that choice differently.
9. A waiting choice can always be answered, and only ends when we answer it or take back the move
   that left it.
10. A search moves only the card that we named, never out of a sealed envelope, and leaves the
    others in their order.

## Other rules
### Cards and moves
- Cards that have left play forever are in one more discard pile, "destroyed", from which no move
  takes them.
- Hands aren't secret. The players share one screen, so a card that one has seen, all have seen.
- The companion keeps the cards, and doesn't referee. Players may peek, search, shuffle or destroy
  when the publisher's rules wouldn't let them, and the history shows that they did.
- Turning over any face-down card is a revelation, even one that the players could have worked out,
  such as a deck's only card. Drawing a face-up one can be undone, unless its effects reveal
  something.
- Except by a search, players can only move a named card that's in a hand or a discard pile.
- A card that hasn't been seen gets the same answer as one that doesn't exist, unless a search finds
  it.
- A draw or a peek of more cards than the deck has is refused, whatever is in its discard pile.
- Finding a card in an envelope names the deck that it belongs to.

### Effects and choices
- Effects never refuse a move. A draw from an empty deck says so. Opening an open envelope,
  discarding a card that's in no hand and destroying a destroyed card do nothing.
- An effect destroys a card wherever it is, even in a sealed envelope. If it was face down, it's
  shown.
- A card's effects happen, and its options leave a choice, each time it's drawn, but only once in
  the chain that one draw, envelope or outcome sets off. A peek doesn't set them off, and nor does
  finding the card in an envelope.
- A move that leaves a choice still finishes. Choices queue in the order that their cards and
  letters were shown, wherever the cards go afterward.
- While a choice waits, a line about the oldest ends the welcome, `table`, and the answer to each
  successful move or undo. A correctly typed `draw`, `peek`, `search` or `open` gets that line
  alone, even if there's another reason to refuse it.
- An outcome's effects happen for the player who was asked. A card that the option needs stays in
  its hand unless an effect moves it.
- Even an empty outcome is a revelation the first time. Choosing an option again can be undone,
  unless its effects reveal something.
- `card` and `envelope` print the outcomes that have been chosen.

### Misses
- A miss is also refused if a card by that name has been seen, or if the deck has no unseen card.
  Every refused miss gets the same words, as in "The gear deck has no card by that name."
- A miss that's a revelation gives the typed name in lower case, without its brackets.
- A miss that an earlier build saved without its name has the refusal's words, and rules out no
  name.
- In a campaign that an earlier build started, a card's name may have a no-break or other such
  space, or an invisible character, so there a miss on such a word can be a revelation.

### Files and windows
- The publisher's file can't have control characters, line separators or marks that change the
  direction of text, even in a comment. Only a comment may have a tab inside its line.
- Any kind of space, such as a no-break one, ends a name in the publisher's file.
- No two players' names differ only in case.
- A campaign keeps its own copy of the definitions, so later edits to the file don't reach it.
- A second window on a campaign waits 2 seconds, and then gives up.
- Play starts by saving, so it needs a disk that can be written. If a save fails, the program shows
  nothing and exits, and the next start says which move was the last.
