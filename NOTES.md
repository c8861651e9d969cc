# Notes

## Open questions
- **Where is a card that has left play forever?** The spec has such cards, and also puts every card
  in a deck, hand, envelope or discard pile. Here they're in one more discard pile, "destroyed",
  from which no move takes them. Destroying the wrong card is an honest mistake, so undo does bring
  it back, until the next revelation.
- **When has a reveal been missed?** Printing a card doesn't mean that anyone read it. So every
  restart repeats a reveal until the players type `ok` after it.
- **Are hands secret from other players?** Here they aren't. The players share one screen, and a
  card that one has seen has been seen by all.
- **How determined is the cheat?** The spec speaks of killing the program. Someone who copies the
  save, decodes it or reads the publisher's file can still peek. So can someone who limits the size
  of files, as `ulimit -f` does: a card with many consequences then fails to save where a plain one
  wouldn't, and they can shuffle it away. Padding each save to a fixed size would stop that.
- **Is a card new information if the players could have worked it out?** Here it is: turning over
  any face-down card is a revelation. So undo stops at the draw of a deck's only card, even if it
  was seen before, and at an effect that searches out a card which was known to be in a deck.
  Letting undo pass those would take a weaker rule than the one that's proved now.
- **May a name have invisible characters, such as a soft hyphen?** Here it may, since some scripts
  need them, and players then have to type or paste them too. They could be refused, or ignored.

## Rules that must always hold
1. We're never shown anything that hasn't been saved, with all of its consequences.
2. Killing the program never changes a card that we were shown or are about to draw.
3. We can take back every move since the last one that revealed something, and none before it.
4. A restart repeats every reveal that we may have missed.
5. Every card is in exactly one deck, hand, envelope or discard pile.
6. A destroyed card never comes back into play, unless we take back the move that destroyed it.
7. A move that we can take back, or that's refused, tells us nothing about the hidden cards or the
   sealed letters. Nor does a view, the welcome, or another campaign from the same file.
8. A card is never in another deck than its own, or in another deck's discard pile.

## Other rules
- The companion keeps the cards, and doesn't referee. Players may peek, shuffle or destroy when they
  like, and the history shows that they did.
- A card that was peeked at, or returned to a deck, is known until that deck is shuffled. Drawing it
  can be undone, unless its effects reveal something.
- Players can only move a card that's in a hand or a discard pile.
- A draw or a peek of more cards than the deck has is refused. Discards never go back by themselves.
- Effects never refuse a move. A draw from an empty deck says so. Opening an open envelope,
  discarding a card that's in no hand and destroying a destroyed card do nothing.
- An effect destroys a card wherever it is, even in a sealed envelope. If it was face down, it's
  shown.
- A card's effects happen each time it's drawn, but only once in the chain that one draw or envelope
  sets off. A peek doesn't set them off, and nor does finding the card in an envelope.
- A card's effects are printed with its text, so they show the names of the cards that they mention.
- Finding a card in an envelope names the deck that it belongs to.
- An envelope that adds cards to a deck shuffles that deck, even one that started in order.
- A card that hasn't been seen gets the same answer as one that doesn't exist.
- A campaign keeps its own copy of the definitions, so later edits to the file don't reach it.
- The publisher's file can't have control characters, or a tab inside a line. Any kind of space,
  such as a no-break one, ends a name there.
- Each player has a one-word name, and no two differ only in case.
- One window plays a campaign at a time. Another waits 2 seconds, and then gives up.
- Play starts by saving, so it needs a disk that can be written. If a save fails, the program shows
  nothing and exits, and the next start says which move was the last.
- `ok` isn't a move, so undo ignores it. `quit`, Ctrl-D and Ctrl-C don't count as `ok`.
