import ./helpers { a, ann, b, bo, deck, setup_of }

const letter = EnvelopeId(0)

fn new_campaign() -> Campaign {
  file = """
    deck d in order
    card a: Anchor
      > It's heavy.
      then discard this
    card b: Bell
    card c: Crab
    card e: Eel
    envelope letter: Open at dusk.
      > Dear all,
    card f for d: Flare
    card g into d: Ghost
    """
  Campaign.new(setup_of(file), [1])
}

test "the table names only the cards that are face up" {
  var campaign = new_campaign()
  campaign.play(:draw(ann, deck, 2))
  campaign.play(:put_back(b, :bottom))
  expect view(campaign, :overview) == """
    Deck d: 2 cards face down, Bell [b]
      Discards: Anchor [a]
    Ann holds: nothing
    Bo holds: nothing
    Envelope letter: sealed. Open at dusk.
    Destroyed: nothing

    """
  expect view(campaign, :history) == """
       1* Ann draws Anchor [a].
          Anchor [a] is discarded.
          Ann draws Bell [b].
       2  Bell [b] goes on the bottom of its deck.
    A * marks a revelation. You can take back 1 move.

    """

  campaign.play(:shuffle(deck))
  expect view(campaign, :overview).starts_with("Deck d: 3 cards face down\n")
  expect view(campaign, :seen) == """
    You have seen 2 cards.
      Anchor [a] is in the d discard pile.
      Bell [b] is in the d deck.

    """
}

test "a peek shows a card's effects along with its text" {
  var campaign = new_campaign()
  campaign.play(:peek(deck, 1))
  face = "  | It's heavy.\n  | When drawn: discard a.\n"
  expect in_full(campaign.setup, campaign.history[0]) == "You peek at Anchor [a].\n{face}"
  expect view(campaign, :card(a)) == "Anchor [a] is in the d deck.\n{face}"
}

test "an envelope can only be read once it's open" {
  var campaign = new_campaign()
  expect view(campaign, :envelope(letter)) == "Envelope letter: sealed. Open at dusk.\n"
  campaign.play(:open(bo, letter))
  expect in_full(campaign.setup, campaign.history[0]) == """
    Bo opens the letter envelope.
      | Dear all,
    Bo finds Flare [f].
    The d deck gains 1 card, unseen, and is shuffled.

    """
  expect view(campaign, :envelope(letter)) == "The letter envelope says:\n  | Dear all,\n"
}
