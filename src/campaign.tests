import ./board { End, Pile }
import ./definitions { CardId, DeckId, Effect, EnvelopeId }
import ./setup { PlayerId }
import ./helpers { a, ann, b, bo, campaign_of, deck, setup_of, three_cards }

test "undo goes back to the last revelation, and stops there" {
  var campaign = campaign_of(three_cards)
  expect campaign.undo() fails :no_moves
  campaign.play(:draw(ann, deck, 2))
  at_revelation = copy campaign
  campaign.play(:give(a, bo))
  campaign.play(:destroy(b))
  campaign.play(:shuffle(deck))
  expect campaign.undo().events == [:shuffled(deck)]
  expect campaign.undo().events == [:destroyed(b)]
  expect campaign.undo().events == [:received(bo, a)]
  expect campaign.undo() fails :revealed
  expect campaign == at_revelation
}

test "drawing a card that's known to be on top can be undone" {
  var campaign = campaign_of(three_cards)
  campaign.play(:peek(deck, 1))
  campaign.play(:draw(ann, deck, 1))
  expect campaign.undo().events == [:drew(ann, a)]
}

test "drawing a known card can't be undone if its consequences reveal something" {
  var campaign = campaign_of("deck d in order\ncard a: A\nthen draw d\ncard b: B")
  campaign.play(:peek(deck, 1))
  campaign.play(:draw(ann, deck, 1))
  expect campaign.undo() fails :revealed
}

test "drawing from a shuffled deck can't be undone, even if every card has been seen" {
  var campaign = campaign_of(three_cards)
  campaign.play(:peek(deck, 3))
  campaign.play(:shuffle(deck))
  campaign.play(:draw(ann, deck, 1))
  expect campaign.undo() fails :revealed
}

test "a card that's shown and hidden again in one move is still a revelation" {
  var campaign = campaign_of(
    "deck d\ncard a: A\nthen discard this\nthen reshuffle d\ncard b: B\nthen discard this\nthen reshuffle d"
  )
  campaign.play(:peek(deck, 2))
  campaign.play(:shuffle(deck))
  campaign.play(:draw(ann, deck, 1))
  expect campaign.undo() fails :revealed
}

test "a shuffle that's taken back comes out the same the next time" {
  var campaign = campaign_of(three_cards)
  campaign.play(:shuffle(deck))
  shuffled = copy campaign
  _ = campaign.undo()
  campaign.play(:shuffle(deck))
  expect campaign == shuffled
}

test "undo removes the choices that a move left, and no others" {
  var campaign = campaign_of("deck d in order\ncard a: A\noption x: X\ncard b: B\noption x: X")
  campaign.play(:peek(deck, 2))
  peeked = copy campaign
  campaign.play(:draw(ann, deck, 2))
  campaign.play(:destroy(a))
  _ = campaign.undo()
  expect campaign.board.waiting.size == 2
  _ = campaign.undo()
  expect campaign == peeked
}

test "an option is a revelation the first time, on each card or letter, even with no outcome" {
  var campaign =
    campaign_of("deck d in order\ncard a: A\noption x: X\noption y: Y\nenvelope e: E\noption x: X")
  campaign.play(:open(ann, EnvelopeId(0)))
  campaign.play(:choose("x"))
  expect campaign.undo() fails :revealed
  for (name, is_new) in [("x", true), ("y", true), ("x", false), ("y", false)] {
    campaign.play(:draw(ann, deck, 1))
    campaign.play(:choose(name))
    expect campaign.last_turn().is_revelation == is_new
    campaign.play(:put_back(a, :top))
  }
}

test "a choice that's taken back waits first again, and those that it left are gone" {
  var campaign = campaign_of("""
    deck d in order
    card a: A
      option x: X
        then draw d
    card b: B
      option y: Y
    card c: C
      option z: Z
    """)
  campaign.play(:draw(bo, deck, 2))
  for name in ["x", "y", "z"] { campaign.play(:choose(name)) }
  for card in [CardId(2), b, a] { campaign.play(:put_back(card, :top)) }
  campaign.play(:draw(ann, deck, 2))
  asked = copy campaign
  campaign.play(:choose("x"))
  expect campaign.board.waiting.map(choice => choice.source) == [:card(b), :card(CardId(2))]
  _ = campaign.undo()
  expect campaign == asked

  // Now the same option turns a card over.
  campaign.play(:shuffle(deck))
  campaign.play(:choose("x"))
  expect campaign.undo() fails :revealed
}

// Generated games are tiny, so that moves often meet the same card.
type Two = Int where 0 <= it < 2
type Six = Int where 0 <= it < 6

const tiny = """
  deck d
  card a: A
  card b: B
  card c: C
  deck e
  card f: F
  envelope letter: L
  card g for d: G
  locked envelope parcel: P
  card h into e: H
  """

type Verb = draw | open | discard | destroy | shuffle | reshuffle
data Printed { is_on_envelope: Bool, on: Six, verb: Verb, target: Six }

fn tiny_setup(effects: [Printed]) -> Setup {
  var setup = setup_of(tiny)
  for printed in effects {
    (card, pile) = (CardId(printed.target), DeckId(printed.target % 2))
    effect: Effect = match printed.verb {
      :draw => :draw(pile)
      :open => :open(EnvelopeId(printed.target % 2))
      :discard => :discard(card)
      :destroy => :destroy(card)
      :shuffle => :shuffle(pile)
      :reshuffle => :reshuffle(pile)
    }

    if printed.is_on_envelope {
      setup.definitions.envelopes[printed.on % 2].face.effects.push(effect)
    } else {
      setup.definitions.cards[printed.on].face.effects.push(effect)
    }
  }

  setup
}

type Step =
  | draw(Two, Two, Two)
  | peek(Two, Two)
  | discard(Six)
  | destroy(Six)
  | give(Six, Two)
  | put_back(Six, End)
  | shuffle(Two)
  | reshuffle(Two)
  | open(Two, Two)
  | undo

fn Step.move(self) -> Move? {
  match self {
    :draw(player, from, extra) => :draw(PlayerId(player), DeckId(from), 1 + extra)
    :peek(at, extra) => :peek(DeckId(at), 1 + extra)
    :discard(card) => :discard(CardId(card))
    :destroy(card) => :destroy(CardId(card))
    :give(card, player) => :give(CardId(card), PlayerId(player))
    :put_back(card, end) => :put_back(CardId(card), end)
    :shuffle(which) => :shuffle(DeckId(which))
    :reshuffle(which) => :reshuffle(DeckId(which))
    :open(player, envelope) => :open(PlayerId(player), EnvelopeId(envelope))
    :undo => none
  }
}

// A player with a perfect memory, who never looks at the board, and only hears the events.
type Observer {
  piles: List<Pile>,
  tracked: Set<CardId> = Set(),  // The cards that they could point to.
  seen: Set<CardId> = Set(),
}

fn Observer.new() -> Observer {
  (d, e) = (Pile.deck(DeckId(0)), Pile.deck(DeckId(1)))
  Observer { piles: [d, d, d, e, :envelope(EnvelopeId(0)), :envelope(EnvelopeId(1))] }
}

fn home(card: CardId) -> DeckId {
  DeckId(if Int(card) is 3 | 5 { 1 } else { 0 })
}

// Returns true if the event was news.
fn Observer.hear(edit self, event: Event) -> Bool {
  match event {
    :drew(player, card) | :received(player, card) | :found_in_envelope(player, card) =>
      @see(card, :hand(player))
    :peeked(card) | :put_back(card, _) => @see(card, :deck(home(card)))
    :discarded(card) => @see(card, :discards(home(card)))
    :destroyed(card) | :destroyed_face_down(card) => @see(card, :destroyed)
    :shuffled(into) => @mix(:deck(into), into)
    :reshuffled(into) => @mix(:discards(into), into)
    :added(into, _) => @mix(:envelope(EnvelopeId(1)), into)
    :opened(_, _) => true
    :ran_out(_) | :effects_skipped(_) => false
    :chose(_, _) => panic("the tiny games have no options")
    :found_by_search(_, _) | :missed_in_old_save(_) | :missed(_, _, _) =>
      panic("the tiny games have no searches")
  }
}

fn Observer.see(edit self, card: CardId, pile: Pile) -> Bool {
  expect @piles[Int(card)] is not :destroyed
  is_news = not @tracked.has(card)
  @piles[Int(card)] = pile
  @tracked.add(card)
  @seen.add(card)
  is_news
}

fn Observer.mix(edit self, from: Pile, into: DeckId) -> Bool {
  @piles = @piles.map(pile => if pile == from { :deck(into) } else { pile })
  @tracked = Set.of(@tracked.keys().filter(card => @piles[Int(card)] != :deck(into)))
  false
}

test "the board and undo agree with what a player has been told" (
  effects: List<Printed>,
  steps: List<Step>,
  secret: u8,
) {
  var campaign = Campaign.new(tiny_setup(effects), [secret]), observer = Observer()
  var undoable = List<(Campaign, Observer)>()
  for step in steps {
    if step.move() is some(move) {
      before = (copy campaign, copy observer)
      campaign.play(move) catch _ { continue }
      var is_news = false
      for event in campaign.last_turn().events {
        if observer.hear(event) { is_news = true }
      }

      if is_news { undoable.clear() } else { undoable.push(before) }
    } else if undoable.pop() is some((earlier, earlier_observer)) {
      _ = campaign.undo()
      expect campaign == earlier
      observer = earlier_observer
    } else {
      expect campaign.undo() fails _
    }

    expect campaign.rewinds.size == undoable.size
    expect campaign.board.spots.map(spot => spot.pile) == observer.piles
    expect campaign.board.seen == observer.seen
  }
}

fn Campaign.last_turn(self) -> Turn { @history.last() else panic("a move was just made") }

// Two tables have their cards shuffled differently, and make the same moves. Only a revelation may
// be the first thing to tell them apart.
test "a move that's refused or can be undone doesn't depend on the hidden cards" (
  effects: List<Printed>,
  steps: List<Step>,
  secret: u8,
) {
  setup = tiny_setup(effects)
  var left = Campaign.new(setup, [secret, 0]), right = Campaign.new(setup, [secret, 1])
  for step in steps {
    if step.move() is some(move) {
      expect left.refusal_of(move) == right.refusal_of(move)
    } else {
      expect left.undoes() == right.undoes()
    }

    if left.history != right.history {
      expect left.last_turn().is_revelation and right.last_turn().is_revelation
      return
    }
  }
}

fn Campaign.refusal_of(edit self, move: Move) -> Refusal? {
  @play(move) catch refusal { return refusal }
  none
}

fn Campaign.undoes(edit self) -> Bool {
  _ = @undo() catch _ { return false }
  true
}
