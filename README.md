# Campaign Saves Without Peeking

A companion for campaign board games. It keeps the hidden decks and sealed envelopes, and saves each
draw with all of its consequences before it shows it. You can take back honest mistakes, but killing
the program won't get you a different card.

## Playing

    stet build
    tmp/main new campaigns/lighthouse.txt tmp/evenings Ann Bo
    tmp/main play tmp/evenings

Then type one command on each line, such as these:

    draw ann story
    ok
    open bo desk
    choose leave
    destroy logbook
    undo
    table
    quit

`help` lists the rest. Type `ok` once everyone has read what was revealed. Until you do, every
restart shows it again. `undo` goes back as far as the last move that revealed something, even in a
later sitting. There's no need to save, and any way of stopping is safe.

`search PLAYER DECK CARD` takes a named card from a deck, even one that you haven't seen, without
setting off its effects or options. Finding a face-down card can't be taken back. Nor can learning
that a name isn't among a deck's unseen cards, so check your spelling. Such a *miss* is shown,
repeated and listed with its player, its deck and the name. A miss that tells you nothing new is
only refused, and doesn't stop undo. That goes for a word that could never be a card's name, and for
a name that anyone has missed in that deck since an envelope last added cards to it.

A card is printed as its title and its name, as in `Foghorn [horn]`. Wherever a command takes a
CARD, type `horn` or `[horn]`. A search goes by the name and never the title, so `foghorn` finds
nothing.

Some cards and letters have options. Drawing or opening one leaves that player a choice, and nobody
can draw, peek, search or open until `choose OPTION` has answered it. You only learn an option's
outcome by choosing it, and the first time, that can't be taken back.

Copying, decoding or limiting the size of a save is cheating that the program doesn't defend
against. So is reading the publisher's file. A second campaign from that file has other shuffles,
but the same letters, outcomes and ordered decks, so playing it spoils those.

The exit code is 2 for a wrong command line, and 1 if a file or the output couldn't be read or
written. A refused move is only a message.

## Writing a campaign

    campaign The Drowned Light

    # A deck starts shuffled, unless its line ends with "in order".
    deck nights
    card wave: The Great Wave
      > The text that players read.
      then open chapel
      then destroy this

    # Players can open an envelope when they like, unless it's locked.
    locked envelope chapel: The label on the outside.
      > The letter inside.
    card flare for nights: This goes to the hand of whoever opened it
    card bell into nights: This is shuffled into the deck unseen

`tmp/main check FILE` reports one mistake at a time, without showing any of the file's secrets. A
name is one word with no colon, in any case. Indentation doesn't matter. A card belongs to one deck,
which is the one that it's under, or else the one after `for` or `into`.

Print any name that players must search for, as in `> Search the gear deck for [horn].` They can't
find a card by its title. A card's name can't have a soft hyphen (U+00AD), U+200B, U+2060 or U+FEFF,
which word processors leave unseen, though its title and text may. Other hard names, such as one
with a Turkish İ, must be typed as written.

The `then` lines happen in order when a card is drawn or an envelope is opened. They are
`draw DECK`, `open ENVELOPE`, `discard CARD`, `destroy CARD`, `shuffle DECK` and `reshuffle DECK`,
which shuffles the discards back in. CARD may be `this`.

A card or a letter may end with options:

    option pay needs coin: Pay him.
      > He rows you over.
      then destroy coin
    option swim: Swim for it.

The text and `then` lines under an option, up to the next option, card, deck or envelope, are its
hidden outcome. There, `this` is still the card. With `needs CARD`, some player has to hold that
card, and at least one option has to need nothing. Options' names need only differ within one card
or letter. campaigns/lighthouse.txt is a short game.

## What's proved
The proofs don't rule out a crash or a hang, and they take the standard library's file calls on
trust. That a typed line is read as the right move, and that the screen words the result correctly
and in full, is only tested.

A *revelation* is a move that can't be taken back. A card in a deck counts as *face up* if it was
peeked at or returned since the last shuffle. A card is *seen* if it has ever been face up.

**Saving**
- In play, nothing is printed until the campaign, exactly as it stands, has been through a save that
  syncs. The one exception is the error message that ends a sitting.
- Play starts from what's in the save, and a save reads back as the same campaign. No save loses a
  revelation that the one before had.
- `new` only saves after it has found that the folder has no save. No command removes a save.
- `new` gives each campaign a secret of 32 fresh random bytes, and prints only that it's ready.
  Moves and undo use no clock or outside randomness, so the same campaign and move give the same
  cards.

**Undo and repeats**
- A move is a revelation if it shows a face-down card, opens an envelope or shows a new outcome.
  Just naming the card that a choice is for doesn't count. Only `draw`, `peek`, `search`, `open` and
  `choose` can be revelations.
- Undo works exactly when the last move isn't a revelation, and restores the campaign exactly, with
  its future shuffles and waiting choices. An `ok` that came in between stands.
- Each revelation joins a saved list of things to repeat. Only a typed `ok` shortens that list, so
  Ctrl-D and `quit` can't. A move is answered before the next line is read. That a restart prints
  the list is only tested.

**Choices**
- Only `choose` uncovers an outcome, and only for the option that you name, on the oldest choice. No
  undo or later save loses a newly uncovered outcome, or the move that chose it.
- Waiting choices keep their order. No move but `choose` ends one, and that ends just the oldest.
- Wherever the cards are, the oldest choice has an option that `choose` accepts.

**Searches**
- A search moves at most one card, which has the name given, from that deck to that player's hand.
  Every other card stays exactly where it lay, face up or face down. So no card comes out of an
  envelope or a discard pile, and no destroyed card comes back. A search never adds a choice.
- Unless a choice waits, a card that's in the deck is found, whatever was missed before, if no other
  has its name and a search takes that for a possible name. That this holds for every card in a
  publisher's file is only tested.
- Finding a face-down card is a revelation, and finding a face-up one isn't. A search that finds
  nothing is either refused or a revelation, which is saved with its player, deck and name.
- After such a revelation, missing that name in that deck again is refused, until a move reports
  that the deck has gained cards. Just when else a search is refused is only tested.

**Secrets**
- The welcome, the prompt, an undo, a refusal and views such as `table` give away no secret. Their
  words are the same whatever the shuffles, the unseen cards, the contents of sealed envelopes and
  the outcomes that haven't been chosen.
- A move reports only cards that are seen by the end of the move, and putting that into words adds
  no secret. A card's effects and options do name the cards that they act on or need.
- Both rules count these as no secret: a seen card's deck, text, effects and options, an opened
  letter, the chosen outcomes, the waiting choices and the misses. That players were really shown
  them is only tested. src/secrecy.stet has the exact list.

**Cards**
- Every card is in exactly one pile, no card is added or dropped, and only undo moves a destroyed
  card. A card is never in another deck than its own, or in another deck's discard pile.
- Opening an envelope puts each card that's in it in its own deck or the opener's hand, as printed.
  A shuffle leaves the whole deck face down. These two steps are proved by themselves. That a move
  or an effect takes them, with the right envelope, player or deck, is only tested.
- A card that has been seen stays seen, and an envelope stays open. A refused move changes nothing.

## What's only tested
- That the disk keeps a save. The tests kill the program, cut the power and fail the disk at each
  file operation, on a simulated machine. A script also kills the real program.
- That a move which can be undone has the same result whatever the hidden cards are, that no move
  sets off the effects of an option that wasn't chosen, and that the gaps which face-down cards
  leave in a pile don't depend on their order. Random games are played at two tables with different
  secrets or differently packed cards, and all their words are compared.
- What each move and effect does otherwise, which choices it leaves, which moves are refused, and
  that a move only counts as a revelation if it turned a card over, opened an envelope, showed a new
  outcome or ruled a name out of a deck's unseen cards. Random games are compared with a plain model
  of paper cards.
- The wording itself, and that each reveal is shown and repeated with its whole text.
- That shuffles are fair and follow from the whole secret, and that a save from an earlier build
  carries on with the same cards.
- That a search takes a word for a possible name just if a publisher's file could have it.
- Reading the publisher's file and the players' lines, the error messages, and that two windows
  can't play one campaign at once.

## What's checked as it runs
Every load checks the save's digest, that each card is with its own deck, that each choice has an
option which needs nothing and no two of one name, and that the history names only what has been
shown. The options are checked in the same way when the publisher's file is read. A save that fails
is refused. A save isn't encrypted.

Each move rewrites the whole save. That takes about 2 ms for the sample, and 25 ms for 10,000 cards.
