# Reviews

## 2027-01-07, at 725d812
**No bug found.**

### What I tried, on the built program
- The 14 given cases, and 120 random campaigns with searches, choices and undo. A search left the
  other cards in order, an undo restored every view, and each revelation was repeated. Each campaign
  was started by the build from before searches, and played on with the same output from both.
- 200 kills during searches and draws, compared with an undisturbed twin. At a terminal: Ctrl-C,
  Ctrl-D and a hangup. Closed standard streams, and the program piped into itself.
- A save that's cut short, empty, a link or a named pipe, or is replaced during play. A folder that's
  linked, moved or removed during play, or is inside another campaign's. A second window.
- Names with 9,500 different characters, typed as written, in capitals and decomposed. Text that
  looks like headings, other line endings, odd counts, and bytes that aren't UTF-8.
- Size: 5,000 moves took 5 s, and searches of 30,000 cards 0.1 s. Drawing a whole deck in one move
  took 1 s for 10,000 cards and 14 s for 30,000, which is far beyond a boxed game.

### For the owner to decide
These look deliberate, or follow from a gap that README.md or NOTES.md names, but could hurt players.
The worst is first. The examples start from a new campaign for Ann, from this file:

    campaign Shed
    deck gear in order
    card rope: Rope
    card horn: Foghorn
    card İksir: Potion
    envelope note: Wait.
      > The butler did it.
      option a: A
        > Outcome A.

1. **A mistyped search makes earlier mistakes permanent** (NOTES.md, question 1). Type
   `draw ann gear`, `destroy rope`, `search ann gear foghorn`, `undo`. The search used the card's
   title, so it finds nothing, the undo is refused, and the rope is gone for good. `[horn]` does the
   same. The answer doesn't say that undo has been stopped. Should a miss stop it?
2. **So does a miss that tells nothing new.** Type `draw ann gear`, `search ann gear key`,
   `destroy rope`, `search ann gear key`, `undo`. The undo is refused, because "the last move revealed
   something". NOTES.md chooses this, but SPEC.md stops undo at *new* information.
3. **A search can deny a card that's there, if its name is hard to type.** `search ann gear iksir`
   says "The gear deck has no card by that name", and stops undo, though `iksir` is the Turkish lower
   case of `İksir`. So does `lampoil` for a name with a soft hyphen in it. NOTES.md tells players to
   paste such a name, but the program may never have shown an unseen card's. `check` accepts both.
4. **A repeated miss doesn't say what was missed** (NOTES.md, question 2). After the first example, a
   restart and `history` show only "The gear deck has no card by that name." Players who didn't see
   the search typed can't tell what it revealed.
5. **A second campaign from the same file spoils the first.** There, `peek gear 2`, `open ann note`
   and `choose a` show an ordered deck, a sealed letter and an outcome, and leave no trace in the
   first. It's no worse than reading the file, but rule 7 in NOTES.md says that another campaign tells
   us nothing. That's only so for the shuffles. Should the rule say that?
6. **The cheating that README.md names works.** Putting back a copy of the save takes back a draw.
   Under a limit on file size, a draw fails without a trace. It needed 25 more bytes for a plain card
   and 36 for one that draws another, so a limit in between tells which is on top.
