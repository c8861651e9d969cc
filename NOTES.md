# Notes

## Open questions
- **Where is a card that has left play forever?** The spec has such cards, and also puts every card
  in a deck, hand, envelope or discard pile. Here they're in one more discard pile, "destroyed",
  from which no move takes them. Destroying the wrong card is an honest mistake, so undo does bring
  it back, until the next revelation.
- **When has a reveal been missed?** Printing a card doesn't mean that anyone read it. So every
  restart repeats a reveal until the players type `ok` after it.
- **Are hands secret from other players?** Here they aren't. The players share one screen, and a
  card that one has seen has been seen by all.
- **How determined is the cheat?** The spec speaks of killing the program. Someone who copies the
  save, decodes it or reads the publisher's file can still peek.

## Rules that must always hold
1. We're never shown anything that hasn't been saved, with all of its consequences.
2. Killing the program never changes a card that we were shown or are about to draw.
3. We can take back every move since the last one that revealed something, and none before it.
4. A restart repeats every reveal that we may have missed.
5. Every card is in exactly one deck, hand, envelope or discard pile.
6. A destroyed card never comes back into play, unless we take back the move that destroyed it.
7. A move that we can take back, or that's refused, tells us nothing about the hidden cards.
