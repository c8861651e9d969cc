# Campaign Saves Without Peeking

This is a companion for campaign board games, which last many evenings and have hidden decks, sealed
envelopes and cards that leave play forever. A publisher describes the game in a text file. The
program shuffles the decks, keeps the secrets and carries out the moves that you type.

It saves each draw, with all of its consequences, before it shows you anything. So you can take back
honest mistakes, but killing the program won't get you a different card.

## Starting a campaign
Build the program, start a campaign in a folder from a publisher's file, and play it. Each player
needs a one-word name of their own. This example uses the short game that comes with the program.

    stet build
    tmp/main new campaigns/lighthouse.txt tmp/evenings Ann Bo
    tmp/main play tmp/evenings

You only run `new` once, and it never replaces a campaign. On later evenings, just run `play`.
There's no need to save, and any way of stopping is safe.

## Playing
Type one command on each line. In this first evening, the players type what comes after each `>`.

```
The Drowned Light. Type help for the commands.
> draw ann story
Ann draws Landfall [arrival].
  | The supply boat leaves you on Skerry Rock. The lamp is dark, the door is ajar,
  | and the keeper's tea is still warm. Each evening, draw a story card and then
  | face two nights. You may draw one piece of gear at each dawn. If the
  | nights run out, reshuffle them.
  | When drawn: discard arrival.
Landfall [arrival] is discarded.
(ok when read) > ok
Noted. Nothing so far will be repeated.
> open bo desk
Bo opens the desk envelope.
  | "I put out the lamp myself. They follow it, you see. Forgive me. E. Marsh"
  | Under the letter is a second drawer, nailed shut.
  | Option force: Force it open.
  | Option leave: Leave it shut.
Bo finds The Keeper's Log [logbook], which belongs to the gear deck.
  | Once each evening, peek at the next night.
The nights deck gains 1 card, unseen, and is shuffled.
Bo must choose for the desk envelope: force, leave.
(ok when read) > choose leave
Bo chooses leave for the desk envelope.
  | All night it drips, and the weather turns.
  | When chosen: reshuffle nights.
The nights deck is shuffled with its discards.
(ok when read) > ok
Noted. Nothing so far will be repeated.
> destroy logbook
The Keeper's Log [logbook] is destroyed.
> undo
Taken back: The Keeper's Log [logbook] is destroyed.
> undo
The last move revealed something, so it can't be taken back.
> quit
```

`table` shows where the cards are, and `help` lists all of the commands.

### Revelations, `ok` and `undo`
A move that shows you something new is a *revelation*. Type `ok` once everyone has read it. Until
you do, every restart shows it again, and leaving by `quit`, Ctrl-D or Ctrl-C doesn't count as `ok`.

`undo` takes back one move at a time, as far as the last revelation, even on a later evening. `ok`
isn't a move, so `undo` ignores it.

### Naming a card
A card is printed as its title and then its name, as in `Foghorn [horn]`. Commands take the name and
never the title, so type `horn` or `[horn]`, in any case. One pair of brackets always comes off, so
type a card that's named `[odd]` just as it's printed, which is `[[odd]]`.

### Choices
Some cards and letters have options. Drawing or opening one leaves that player a choice, and nobody
can draw, peek, search or open until `choose OPTION` has answered it. If several choices are
waiting, you answer the oldest first. You only learn an option's outcome by choosing it, and the
first time, that's a revelation.

### Searches
`search PLAYER DECK CARD` takes a named card from a deck, even one that you haven't seen, without
setting off its effects or options. The other cards stay as they lay. Finding a face-down card is a
revelation.

A search that finds nothing is a *miss*. Learning that a name isn't among a deck's unseen cards is a
revelation too, so check your spelling. Such a miss is shown, repeated and listed with its player,
its deck and the name. A miss that tells you nothing new is only refused, and doesn't stop undo.
That goes for a word that could never be a card's name, and for a name that anyone has missed in
that deck since an envelope last added cards to it.

### Cheating
The program doesn't defend against every kind of cheating. A save isn't encrypted, and it's cheating
to copy one, to decode it or to limit its size. It's also cheating to read the size of the temporary
file that a kill can leave in the folder, or to read the publisher's file. A second campaign from
that file has other shuffles, but it has the same letters, outcomes and ordered decks, so playing it
spoils those.

### Exit codes
The program exits with 2 if the command line has the wrong form, such as one with no players. It
exits with 1 if it refuses a player's name, the publisher's file, the folder or its save, or if it
can't read or write a file or its output. A refused move is only a message, and play goes on.

## Writing a campaign
A campaign is a text file like this one, and campaigns/lighthouse.txt is a whole game.

    campaign The Drowned Light

    # A deck starts shuffled, unless its line ends with "in order".
    deck nights
    card wave: The Great Wave
      > The text that players read.
      then open chapel
      then destroy this

    # Players can open an envelope when they like, unless it's locked.
    locked envelope chapel: The label on the outside.
      > The letter inside.
    card flare for nights: This goes to the hand of whoever opened it
    card bell into nights: This is shuffled into the deck unseen

Indentation doesn't matter. A card belongs to one deck, which is the one that it's under, or else
the one after `for` or `into`. An `into` card shuffles its whole deck when the envelope is opened,
even a deck that's `in order`.

`tmp/main check FILE` reports one mistake at a time, without quoting the file. If there are none, it
counts the decks, envelopes and cards. Its total includes the sealed cards, so a player who runs it
can work out how many there are.

### Effects and options
The `then` lines are effects, which happen in order when a card is drawn or an envelope is opened.
They are `draw DECK`, `open ENVELOPE`, `discard CARD`, `destroy CARD`, `shuffle DECK` and
`reshuffle DECK`, which shuffles the discards back in. CARD may be `this`.

A card or a letter may end with options:

    option pay needs coin: Pay him.
      > He rows you over.
      then destroy coin
    option swim: Swim for it.

The text and `then` lines under an option, up to the next option, card, deck or envelope, are its
hidden outcome. There, `this` is still the card. With `needs CARD`, some player has to hold that
card, and at least one option has to need nothing.

Effects and options are printed with the text, and they show the name of each card that they act on
or need, even one that's still sealed. So choose names that spoil nothing.

### Names
A name is one word with no colon, and its case doesn't matter. Options' names need only differ
within one card or letter. A card can't be named `this`, and its name can't have a soft hyphen
(U+00AD), U+200B, U+2060 or U+FEFF, which word processors leave unseen, though its title and text
may. Other hard names are accepted, such as `[odd]` or one with a Turkish İ, and players have to
type them as they're printed.

Print any name that players must search for, as in `> Search the gear deck for [horn].` They can't
find a card by its title.

## What's proved
The compiler proves the statements in this section for every campaign and every move. The proofs
don't rule out a crash or a hang, and they trust Stet's own library to read and write files. That
the program reads your line as the right move, and words the result correctly and in full, is only
tested.

Here a card in a deck counts as *face up* if you peeked at it or returned it since the last shuffle,
and a card is *seen* if it has ever been face up.

### You're only shown what has been saved
- While you play, nothing is printed until the campaign, exactly as it stands, has been saved and
  the system has been told to put it on the disk. The one exception is an error that ends the
  program.
- Play starts from the save, and a save reads back as the same campaign. Saving again never loses a
  revelation.
- `new` only saves after it has found that the folder has no save, and no command removes a save.
- `new` gives each campaign a fresh random secret for its shuffles, and prints only that it's ready.
  Moves and undo use no clock and no other randomness, so the same move in the same campaign always
  gives the same cards.

### Undo stops at the last revelation
- A move is a revelation if it shows a face-down card, opens an envelope or shows a new outcome.
  Just naming the card that a choice is for doesn't count. Only `draw`, `peek`, `search`, `open` and
  `choose` can be revelations.
- You can undo the last move if it wasn't a revelation, and never if it was. Undo puts everything
  back as it was, including the shuffles to come and the waiting choices, though an `ok` still
  stands.
- Each revelation is saved in a list of things to repeat, and only typing `ok` clears that list. A
  move is answered before your next line is read. That a restart prints the list is only tested.

### Each card is in one place
- Every card is in exactly one pile, and no card is ever added or dropped. A card is never in
  another deck than its own, or in another deck's discard pile. Only undo brings back a destroyed
  card.
- A card that you've seen stays seen, and an open envelope stays open. A refused move changes
  nothing.
- Opening an envelope puts each of its cards in the opener's hand or the card's own deck, as the
  publisher wrote. Shuffling leaves the whole deck face down. That a command or an effect opens the
  right envelope for the right player, or shuffles the right deck, is only tested.

### You only see the outcome that you chose
- Only `choose` uncovers an outcome, and only that of the option which you named, on the oldest
  choice. Once you've uncovered a new outcome, no undo or later save loses it or the move that chose
  it.
- Waiting choices keep their order. No move but `choose` ends one, and it ends just the oldest.
- Wherever the cards are, the oldest choice has an option that you can choose.

### A search takes only the card that you named
- A search moves at most one card, which has the name that you gave, from that deck to that player's
  hand. Every other card stays where it lay, face up or face down, so nothing comes out of an
  envelope or a discard pile, and no destroyed card comes back. A search never leaves a choice.
- Unless a choice is waiting, a card that's in the deck is found, whatever was missed before. This
  assumes that no other card has its name, and that the name is one which a card may have. That the
  publisher's file only lets such cards through is only tested.
- Finding a face-down card is a revelation, and finding a face-up one isn't. A miss is either
  refused or a revelation, which is saved with its player, its deck and the name.
- After such a revelation, the same miss in that deck is refused, until a move says that the deck
  has gained cards. Just when else a search is refused is only tested.

### Looking around tells you no secret
- The welcome, the prompt, an undo, a refusal and views such as `table` give nothing away. Their
  words are the same whatever the shuffles, the unseen cards, the contents of sealed envelopes and
  the outcomes that haven't been chosen.
- A move only tells you about cards that are seen by the time it ends, and its wording adds no
  secret. A card's effects and options do name the cards that they act on or need.
- Both of these assume that you already know each seen card's deck, text, effects and options, the
  opened letters, the chosen outcomes, the waiting choices and the misses. That you were really
  shown all of those is only tested. src/secrecy.stet has the exact list.

## What's only tested
- The disk keeps a save. The tests kill the program, cut the power and fail the disk at each file
  operation, on a simulated machine. A script also kills the real program.
- A move that can be undone has the same result whatever the hidden cards are, no move sets off the
  effects of an option that wasn't chosen, and a pile looks the same whatever the order of its
  face-down cards. The tests play random games at two tables with different secrets, and compare all
  of their words.
- Each move and effect does what it should, leaves the right choices and is refused when it should
  be. A move is only a revelation if it turned a card over, opened an envelope, showed a new outcome
  or ruled a name out of a deck. The tests compare random games with a plain model of paper cards.
- The wording is right, and each revelation is shown and repeated with its whole text.
- Shuffles are fair and depend on the whole secret.
- A save from an earlier build plays on with the same cards to come.
- The publisher's file and the players' lines are read correctly, mistakes get the right messages,
  and a search takes a word for a possible name just if a publisher could have used it.
- Two windows can't play one campaign at once.

## What's checked as it runs
Each time that you play, the program checks the save, and refuses one that fails. It checks that the
file isn't damaged, that each card is with its own deck, and that the history names only what has
been shown. It also checks that each choice has an option which needs nothing, and no two options of
one name, as it does when it reads the publisher's file.

Each move rewrites the whole save. That takes about 2 ms for the sample, and 25 ms for 10,000 cards.

## Working on the code
`stet prove` checks the proofs, and `stet test --scripts` runs the tests. NOTES.md has the rules
that must always hold, and the finer rules of play.

Start at src/session.stet, which reads a line, makes the move, saves it and shows it. src/moves.stet
carries a move out, and src/fair_play.stet says what it may do. The tests in src/scenes/ run the
whole program, and those of kills and failing disks are in kills_and_disks.tests.
