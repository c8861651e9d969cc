# Reviews

## 2027-01-07, at 725d812
**No bug found.**

### What I tried, on the built program
- The 14 given cases, and 120 random campaigns with searches, choices and undo. A search left the
  other cards in order, an undo restored every view, and each revelation was repeated. Each campaign
  was started by the build from before searches, and played on with the same output from both.
- 200 kills during searches and draws, compared with an undisturbed twin. At a terminal: Ctrl-C,
  Ctrl-D and a hangup. Closed standard streams, and the program piped into itself.
- A save that's cut short, empty, a link or a named pipe, or is replaced during play. A folder that's
  linked, moved or removed during play, or is inside another campaign's. A second window.
- Names with 9,500 different characters, typed as written, in capitals and decomposed. Text that
  looks like headings, other line endings, odd counts, and bytes that aren't UTF-8.
- Size: 5,000 moves took 5 s, and searches of 30,000 cards 0.1 s. Drawing a whole deck in one move
  took 1 s for 10,000 cards and 14 s for 30,000, which is far beyond a boxed game.

### For the owner to decide
These look deliberate, or follow from a gap that README.md or NOTES.md names, but could hurt players.
The worst is first. The examples start from a new campaign for Ann, from this file:

    campaign Shed
    deck gear in order
    card rope: Rope
    card horn: Foghorn
    card İksir: Potion
    envelope note: Wait.
      > The butler did it.
      option a: A
        > Outcome A.

1. **A mistyped search makes earlier mistakes permanent** (NOTES.md, question 1). Type
   `draw ann gear`, `destroy rope`, `search ann gear foghorn`, `undo`. The search used the card's
   title, so it finds nothing, the undo is refused, and the rope is gone for good. `[horn]` does the
   same. The answer doesn't say that undo has been stopped. Should a miss stop it?
2. **So does a miss that tells nothing new.** Type `draw ann gear`, `search ann gear key`,
   `destroy rope`, `search ann gear key`, `undo`. The undo is refused, because "the last move revealed
   something". NOTES.md chooses this, but SPEC.md stops undo at *new* information.
3. **A search can deny a card that's there, if its name is hard to type.** `search ann gear iksir`
   says "The gear deck has no card by that name", and stops undo, though `iksir` is the Turkish lower
   case of `İksir`. So does `lampoil` for a name with a soft hyphen in it. NOTES.md tells players to
   paste such a name, but the program may never have shown an unseen card's. `check` accepts both.
4. **A repeated miss doesn't say what was missed** (NOTES.md, question 2). After the first example, a
   restart and `history` show only "The gear deck has no card by that name." Players who didn't see
   the search typed can't tell what it revealed.
5. **A second campaign from the same file spoils the first.** There, `peek gear 2`, `open ann note`
   and `choose a` show an ordered deck, a sealed letter and an outcome, and leave no trace in the
   first. It's no worse than reading the file, but rule 7 in NOTES.md says that another campaign tells
   us nothing. That's only so for the shuffles. Should the rule say that?
6. **The cheating that README.md names works.** Putting back a copy of the save takes back a draw.
   Under a limit on file size, a draw fails without a trace. It needed 25 more bytes for a plain card
   and 36 for one that draws another, so a limit in between tells which is on top.

## 2027-01-07, second review, at 662f0b7
**Two small bugs, neither in saving, drawing or undo.**

### Bugs
1. **A comment can have a control character, which hides the next line and can spoil an outcome.**
   It takes a file with mixed line endings, so it's unlikely. Here one line ends with a lone CR:

       printf 'campaign C\ndeck gear\ncard door: Door\noption knock: Knock.\n> Nobody comes.\n' > f.txt
       printf '# the bad one\roption force: Force it.\n> The butler did it.\n' >> f.txt

   `check` and `new` should refuse line 6, since NOTES.md says that the file can't have control
   characters, and a CR inside a `>` line is refused. Both accept it. `draw ann gear` then offers
   only `knock`, and `choose knock` also prints `force`'s outcome, "The butler did it." A comment
   with a vertical tab, U+0085 or U+2028 in place of the CR is accepted too.
2. **A wrong player name exits with 1.** `new campaigns/lighthouse.txt game "Mary Ann"`, or
   `… game Ann ann`, should exit with 2. README.md gives 2 for a wrong command line, as leaving out
   the players does, and keeps 1 for a file or the output. The message is right. src/main.tests
   expects the 1, so it may be README.md that should change.

### What I tried, on the built program
- 1,500 random campaigns (62,000 moves) against a model written for this review, comparing each
  move's and refusal's exact words, how far undo goes, the table, and the repeats after a kill.
- 400 more (15,000 moves) that were started by builds from before choices or searches, back to the
  first one (02b280d), and upgraded in the middle of the game.
- A kill, EIO, ENOSPC and EINTR at each real file call of a five-move sitting, 976 runs. Nothing
  unsaved was shown, the save was always whole, and the restart left no stray file.
- Six `new`s racing for one folder, 40 times, and ten `play`s at once. One `new` won each time, and
  no draw was lost or doubled.
- Non-blocking streams, and stopping and resuming. An `ok` typed ahead behind Ctrl-S or a full pipe
  doesn't count. A pipe takes up to 1 MB before it's full, though, whether or not anyone reads it.
- Searches for names with every assigned character of Unicode 14 that a name may have, and with
  20,000 random stacks of accents. All were found.
- 4,800 shuffles of four cards, which were even. A 50 MB line, and huge counts. With 2,000 cards,
  1,000 shuffles and their undos took 10 ms each, and the save reached 4 MB.

### For the owner to decide
These are new, the worst first. The first review's six still stand.

1. **A kill and `ls -la` can peek at a card without a trace.** Take a shuffled deck of
   `card rope: Rope` and `card trap: Trap`, which has `then destroy this`. Send `draw ann gear`, and
   kill the program within a millisecond. About half the time, that leaves a `.saving~` file in the
   folder, which is 25 bytes longer than the save for the rope, and 32 for the trap. The restart
   removes it and has no move in its history, so players can shuffle the trap away. The size
   foretold the card 30 times out of 30. It takes a script, and is close to the cheating that
   README.md names, but nothing is copied, decoded or limited. Should README.md name it too?
2. **An envelope can scramble a story that's in order** (NOTES.md chooses this). With
   `deck story in order` of three cards, and `card extra into story: Extra` in an envelope, opening
   it and drawing gave the ending first in 10 campaigns of 40. Neither move can be undone. `check`
   accepts the file. Should it warn the publisher?
3. **A card's effects show the name of a sealed card** (README.md and NOTES.md name this). Peeking
   at a card with `then discard guilty-butler` prints that name, though that card is in a locked
   envelope. Should "Writing a campaign" tell publishers to choose names that spoil nothing?
4. **`check` tells how many cards are sealed.** Its total includes them, so with one envelope, the
   total less the decks on the `table` is that envelope's count, which no view gives away.
