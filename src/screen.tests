import ./helpers { a, ann, b, bo, campaign_of, deck, setup_of, three_cards }

const letter = EnvelopeId(0)

fn new_campaign() -> Campaign {
  file = """
    deck d in order
    card a: Anchor
      > It's heavy.
      then discard this
    card b: Bell
    card c: Crab
    card e: Eel
    envelope letter: Open at dusk.
      > Dear all,
    card f for d: Flare
    card g into d: Ghost
    """
  campaign_of(file)
}

test "the table names only the cards that are face up" {
  var campaign = new_campaign()
  campaign.play(:draw(ann, deck, 2))
  campaign.play(:put_back(b, :bottom))
  expect view(campaign, :overview) == """
    Deck d: 2 cards face down, Bell [b]
      Discards: Anchor [a]
    Ann holds: nothing
    Bo holds: nothing
    Envelope letter: sealed. Open at dusk.
    Destroyed: nothing

    """
  expect view(campaign, :history) == """
       1* Ann draws Anchor [a].
          Anchor [a] is discarded.
          Ann draws Bell [b].
       2  Bell [b] goes on the bottom of its deck.
    A * marks a revelation. You can take back 1 move.

    """

  campaign.play(:shuffle(deck))
  expect view(campaign, :overview).starts_with("Deck d: 3 cards face down\n")
  expect view(campaign, :seen) == """
    You have seen 2 cards.
      Anchor [a] is in the d discard pile.
      Bell [b] is in the d deck.

    """
}

test "a peek shows a card's effects along with its text" {
  var campaign = new_campaign()
  campaign.play(:peek(deck, 1))
  face = "  | It's heavy.\n  | When drawn: discard a.\n"
  expect in_full(campaign.setup, campaign.history[0]) == "You peek at Anchor [a].\n{face}"
  expect view(campaign, :card(a)) == "Anchor [a] is in the d deck.\n{face}"
}

test "a search shows a card as a peek does" {
  var campaign = new_campaign()
  campaign.play(:search(bo, deck, "a"))
  expect in_full(campaign.setup, campaign.history[0])
    == "Bo searches the d deck and finds Anchor [a].\n  | It's heavy.\n  | When drawn: discard a.\n"
}

test "the help lists search after peek" {
  expect view(new_campaign(), :help).contains(
    "look at the top of a deck\n  search PLAYER DECK CARD   take a named card from a deck\n"
  )
}

test "options come last wherever a text is shown, and their outcomes don't" {
  options = "option Pay needs B: Pay him.\n> He rows.\nthen destroy b\noption swim: Swim.\n> Cold."
  var campaign = campaign_of("""
    deck d in order
    card a: Anchor
      > It's heavy.
      then discard this
    {options}
    card b: Bell
    envelope letter: L
      then destroy a
    {options}
    card c for d: Crab
    {options}
    """)
  campaign.play(:peek(deck, 1))
  campaign.play(:shuffle(deck))
  campaign.play(:open(bo, letter))
  offered = "  | Option Pay (needs b): Pay him.\n  | Option swim: Swim.\n"
  anchor = "  | It's heavy.\n  | When drawn: discard a.\n{offered}"
  note = "  | When opened: destroy a.\n{offered}"
  expect repeats(campaign)
    == "You peek at Anchor [a].\n{anchor}Bo opens the letter envelope.\n{note}"
      + "Bo finds Crab [c], which belongs to the d deck.\n{offered}"
      + "Anchor [a] is searched out and destroyed.\n{anchor}"
  expect view(campaign, :card(a)) == "Anchor [a] is destroyed.\n{anchor}"
  expect view(campaign, :envelope(letter)) == "The letter envelope says:\n{note}"
}

test "an envelope can only be read once it's open" {
  var campaign = new_campaign()
  expect view(campaign, :envelope(letter)) == "Envelope letter: sealed. Open at dusk.\n"
  campaign.play(:open(bo, letter))
  expect in_full(campaign.setup, campaign.history[0]) == """
    Bo opens the letter envelope.
      | Dear all,
    Bo finds Flare [f], which belongs to the d deck.
    The d deck gains 1 card, unseen, and is shuffled.

    """
  expect view(campaign, :envelope(letter)) == "The letter envelope says:\n  | Dear all,\n"
}

test "a locked envelope shows only its label, until an effect opens it" {
  var campaign =
    campaign_of("deck d\ncard a: A\nthen open letter\nlocked envelope letter: Wait.\n> Dear all,")
  campaign.play(:peek(deck, 1))
  expect view(campaign, :envelope(letter)) == "Envelope letter: locked. Wait.\n"
  expect view(campaign, :overview).contains("\nEnvelope letter: locked. Wait.\nDestroyed")
  campaign.play(:draw(ann, deck, 1))
  expect view(campaign, :envelope(letter)) == "The letter envelope says:\n  | Dear all,\n"
  expect view(campaign, :overview).contains("\nEnvelope letter: opened\nDestroyed")
}

test "a card is shown and repeated with its text, however it's turned over" {
  file = """
    deck d in order
    card a: Anchor
      > It's heavy.
      > It's rusty.
      then open letter
      then destroy b
      then draw d
    card b: Bell
      > It's cracked.
      then shuffle d
    locked envelope letter: Wait.
      > Dear all,
      then discard a
    card c for d: Crab
      > It pinches.
      then reshuffle d
    """
  var campaign = campaign_of(file)
  campaign.play(:draw(bo, deck, 1))
  shown = """
    Bo draws Anchor [a].
      | It's heavy.
      | It's rusty.
      | When drawn: open letter, destroy b, draw from d.
    Bo opens the letter envelope.
      | Dear all,
      | When opened: discard a.
    Bo finds Crab [c], which belongs to the d deck.
      | It pinches.
      | When drawn: reshuffle d.
    Anchor [a] is discarded.
    Bell [b] is searched out and destroyed.
      | It's cracked.
      | When drawn: shuffle d.
    The d deck is empty, so nothing is drawn.

    """
  expect in_full(campaign.setup, campaign.history[0]) == shown
  expect welcome(campaign) == """
    T. Type help for the commands.
    You may have missed this. Type ok once everyone has read it.
    {shown}Your last move was number 1: Bo draws Anchor [a].

    """
  expect view(campaign, :seen) == """
    You have seen 3 cards.
      Anchor [a] is in the d discard pile.
      Crab [c] is in Bo's hand.
      Bell [b] is destroyed.

    """
}

test "a long text is repeated whole, and so is a long run of reveals" {
  var file = "deck d in order\n", expected = ""
  for i in 0..120 {
    lines = List.filled_by(i, line => "Line {line} of {"word ".repeat(i)}card {i}.")
    file.add("card c{i}: Card {i}\n{lines.map(line => "> {line}\n").join("")}")
    expected.add("Ann draws Card {i} [c{i}].\n{lines.map(line => "  | {line}\n").join("")}")
  }

  var campaign = campaign_of(file)
  campaign.play(:draw(ann, deck, 60))
  for _ in 0..60 { campaign.play(:draw(ann, deck, 1)) }
  expect welcome(campaign).contains(expected)
}

test "a card that was seen is placed in its own deck, and no closer, once that's shuffled" {
  var campaign = Campaign.new(setup_of("deck other\n{three_cards}\ncard e: E"), [u8(each(0..20))])
  second = DeckId(1)
  campaign.play(:draw(ann, second, 2))
  campaign.play(:put_back(a, :top))
  campaign.play(:discard(b))
  expect view(campaign, :card(b)) == "B [b] is in the d discard pile.\n"
  campaign.play(:reshuffle(second))
  expect view(campaign, :card(a)) == "A [a] is in the d deck.\n"
  expect view(campaign, :seen).ends_with("A [a] is in the d deck.\n  B [b] is in the d deck.\n")
}

test "what turns no card over takes one line" {
  (event, line): (Event, Str) = each(
    (:discarded(a), "Anchor [a] is discarded."),
    (:destroyed(a), "Anchor [a] is destroyed."),
    (:received(bo, a), "Bo takes Anchor [a]."),
    (:put_back(a, :top), "Anchor [a] goes on the top of its deck."),
    (:effects_skipped(a), "Anchor [a] has already had its effect."),
    (:shuffled(deck), "The d deck is shuffled."),
    (:reshuffled(deck), "The d deck is shuffled with its discards."),
    (:added(deck, 2), "The d deck gains 2 cards, unseen, and is shuffled."),
    (:missed_in_old_save(deck), "The d deck has no card by that name."),
    (:missed(bo, deck, "key"), "Bo searches the d deck and finds no card named key."),
  )
  turn = Turn { events: [event], is_revelation: false }
  expect in_full(new_campaign().setup, turn) == "{line}\n"
}

test "a refusal gives its reason, and nothing more" {
  (reason, line): (Refusal, Str) = each(
    (:too_few_cards(deck, 4), "The d deck has 4 cards."),
    (:not_in_play(a), "Anchor [a] isn't in a hand or a discard pile."),
    (:destroyed(a), "Anchor [a] has left play forever."),
    (:already_there(a), "Anchor [a] is there already."),
    (:already_open(letter), "The letter envelope is open already."),
    (:locked(letter), "The letter envelope is locked. The game will open it."),
    (:no_choice, "There's no choice to make."),
    (:needs(b), "That option needs b in a hand."),
    (:not_in_deck(deck), "The d deck has no card by that name."),
  )
  expect refusal(new_campaign().setup, reason) == "{line}\n"
}

test "a line that's misread gets a hint, which names no card" {
  (reason, line): (Misreading, Str) = each(
    (:unknown_verb, "That isn't a command. Type help for a list."),
    (:usage(:peek), "Type it as: peek DECK [COUNT]"),
    (:bad_count, "That isn't a number of cards."),
    (:unknown_player, "There's no such player. The players are Ann, Bo."),
    (:unknown_deck, "There's no such deck. Type table for a list."),
    (:unknown_envelope, "There's no such envelope. Type table for a list."),
    (:unseen_card, "You haven't seen a card by that name. A card's name is in [brackets]."),
  )
  expect misreading(new_campaign().setup, reason) == "{line}\n"
}
