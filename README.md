# Campaign Saves Without Peeking

A companion for campaign board games. It keeps the hidden decks and sealed envelopes, and saves each
draw with all of its consequences before it shows it. You can take back honest mistakes, but killing
the program won't get you a different card.

## Playing

    stet build
    tmp/main new campaigns/lighthouse.txt tmp/evenings Ann Bo
    tmp/main play tmp/evenings

Then type one command on each line, such as these:

    draw ann story
    ok
    open bo desk
    destroy logbook
    undo
    table
    quit

`help` lists the rest. Type `ok` once everyone has read what was revealed. Until you do, every
restart shows it again. `undo` goes back as far as the last move that revealed something, even in a
later sitting. There's no need to save, and any way of stopping is safe.

The exit code is 2 for a wrong command line, and 1 if a file or the output couldn't be read or
written. A refused move is only a message.

## Writing a campaign

    campaign The Drowned Light

    # A deck starts shuffled, unless its line ends with "in order".
    deck nights
    card wave: The Great Wave
      > The text that players read.
      then open chapel
      then destroy this

    # Players can open an envelope when they like, unless it's locked.
    locked envelope chapel: The label on the outside.
      > The letter inside.
    card flare for nights: This goes to the hand of whoever opened it
    card bell into nights: This is shuffled into the deck unseen

`tmp/main check FILE` reports a file's first mistake, without showing any of its secrets. A name is
one word with no colon, in any case. Indentation doesn't matter. A card belongs to one deck, which
is the one that it's under, or else the one after `for` or `into`.

The `then` lines happen in order when a card is drawn or an envelope is opened. They are
`draw DECK`, `open ENVELOPE`, `discard CARD`, `destroy CARD`, `shuffle DECK` and `reshuffle DECK`,
which shuffles the discards back in. CARD may be `this`. campaigns/lighthouse.txt is a short game.

## What's proved
- In play, nothing is printed until the campaign, exactly as it stands, has been through a save that
  syncs. `new` only saves after it has found that the folder has no save.
- The bytes of a save read back as the same campaign. Moves and undo use no clock or outside
  randomness, so the same campaign and move always give the same cards.
- A move that reports a face-down card or opens an envelope counts as a revelation. Undo works
  exactly when the last move isn't one, and restores the campaign exactly, with its future shuffles.
- Each revelation joins the list that a restart repeats, and only confirming shortens that list.
- Every card is in exactly one pile, no card is added or dropped, and only undo moves a destroyed
  card. A card that has been seen stays seen. A refused move changes nothing.

## What's only tested
- That the disk keeps a save, and a restart prints the list of repeats. The tests kill the program,
  cut the power and fail the disk at each file operation, on a simulated machine. A script also
  kills the real program.
- That a move only counts as a revelation if it told the players something, that cards go to the
  right piles, and that a move which is refused or can be undone doesn't depend on the hidden cards.
- The wording on the screen, and that it names no hidden card.
- Reading the publisher's file and the players' lines, the fairness of shuffles, and that two
  windows can't play one campaign at once.

A save's digest is checked on every load, and a damaged save is refused. A save isn't encrypted.

Each move rewrites the whole save. That takes about 2 ms for the sample, and 25 ms for 10,000 cards.
