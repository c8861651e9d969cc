import random
import ./definitions { EnvelopeId }
import ./games { random_move_with_any_card, random_setup }
import ./helpers { a, ann, b, bo, campaign_of, deck, setup_of, three_cards }

test "undo goes back to the last revelation, and stops there" {
  var campaign = campaign_of(three_cards)
  expect campaign.undo() fails :no_moves
  campaign.play(:draw(ann, deck, 2))
  at_revelation = copy campaign
  campaign.play(:give(a, bo))
  campaign.play(:destroy(b))
  campaign.play(:shuffle(deck))
  expect campaign.undo().events == [:shuffled(deck)]
  expect campaign.undo().events == [:destroyed(b)]
  expect campaign.undo().events == [:received(bo, a)]
  expect campaign.undo() fails :revealed
  expect campaign == at_revelation
}

test "drawing a card that's known to be on top can be undone" {
  var campaign = campaign_of(three_cards)
  campaign.play(:peek(deck, 1))
  campaign.play(:draw(ann, deck, 1))
  expect campaign.undo().events == [:drew(ann, a)]
}

test "drawing a known card can't be undone if its consequences reveal something" {
  var campaign = campaign_of("deck d in order\ncard a: A\nthen draw d\ncard b: B")
  campaign.play(:peek(deck, 1))
  campaign.play(:draw(ann, deck, 1))
  expect campaign.undo() fails :revealed
}

test "drawing from a shuffled deck can't be undone, even if every card has been seen" {
  var campaign = campaign_of(three_cards)
  campaign.play(:peek(deck, 3))
  campaign.play(:shuffle(deck))
  campaign.play(:draw(ann, deck, 1))
  expect campaign.undo() fails :revealed
}

test "a card that's shown and hidden again in one move is still a revelation" {
  var campaign = campaign_of(
    "deck d\ncard a: A\nthen discard this\nthen reshuffle d\ncard b: B\nthen discard this\nthen reshuffle d"
  )
  campaign.play(:peek(deck, 2))
  campaign.play(:shuffle(deck))
  campaign.play(:draw(ann, deck, 1))
  expect campaign.undo() fails :revealed
}

test "a shuffle that's taken back comes out the same the next time" {
  var campaign = campaign_of(three_cards)
  campaign.play(:shuffle(deck))
  shuffled = copy campaign
  _ = campaign.undo()
  campaign.play(:shuffle(deck))
  expect campaign == shuffled
}

test "undo removes the choices that a move left, and no others" {
  var campaign = campaign_of("deck d in order\ncard a: A\noption x: X\ncard b: B\noption x: X")
  campaign.play(:peek(deck, 2))
  peeked = copy campaign
  campaign.play(:draw(ann, deck, 2))
  campaign.play(:destroy(a))
  _ = campaign.undo()
  expect campaign.board.waiting.size == 2
  _ = campaign.undo()
  expect campaign == peeked
}

test "an option is a revelation the first time, on each card or letter, even with no outcome" {
  var campaign =
    campaign_of("deck d in order\ncard a: A\noption x: X\noption y: Y\nenvelope e: E\noption x: X")
  campaign.play(:open(ann, EnvelopeId(0)))
  campaign.play(:choose("x"))
  expect campaign.undo() fails :revealed
  for (name, is_new) in [("x", true), ("y", true), ("x", false), ("y", false)] {
    campaign.play(:draw(ann, deck, 1))
    campaign.play(:choose(name))
    expect campaign.last_turn().is_revelation == is_new
    campaign.play(:put_back(a, :top))
  }
}

test "a choice that's taken back waits first again, and those that it left are gone" {
  var campaign = campaign_of("""
    deck d in order
    card a: A
      option x: X
        then draw d
    card b: B
      option y: Y
    card c: C
      option z: Z
    """)
  campaign.play(:draw(bo, deck, 2))
  for name in ["x", "y", "z"] { campaign.play(:choose(name)) }
  for card in [CardId(2), b, a] { campaign.play(:put_back(card, :top)) }
  campaign.play(:draw(ann, deck, 2))
  asked = copy campaign
  campaign.play(:choose("x"))
  expect campaign.board.waiting.map(choice => choice.source) == [:card(b), :card(CardId(2))]
  _ = campaign.undo()
  expect campaign == asked

  // Now the same option turns a card over.
  campaign.play(:shuffle(deck))
  campaign.play(:choose("x"))
  expect campaign.undo() fails :revealed
}

fn Campaign.last_turn(self) -> Turn { @history.last() else panic("a move was just made") }

// Two tables have their cards shuffled differently, and make the same moves. Only a revelation may
// tell them apart, and it's then skipped at both. session.tests does this with typed lines, which
// can't name a hidden card as these moves can.
test "a move that's refused or can be undone doesn't depend on the hidden cards" (seed: u32) {
  var rng = random.new(seed)
  setup = random_setup(edit rng, :tiny)
  var left = Campaign.new(setup, rng.bytes(32)), right = Campaign.new(setup, rng.bytes(32))
  for _ in 0..100 {
    before = (copy left, copy right)
    if rng.chance(0.15) {
      expect left.undoes() == right.undoes()
    } else {
      move = random_move_with_any_card(edit rng, left.board, :tiny)
      expect left.refusal_of(move) == right.refusal_of(move)
    }

    if left.history != right.history {
      expect left.last_turn().is_revelation and right.last_turn().is_revelation
      (left, right) = before
    }
  }
}

fn Campaign.refusal_of(edit self, move: Move) -> Refusal? {
  @play(move) catch refusal { return refusal }
  none
}

fn Campaign.undoes(edit self) -> Bool {
  _ = @undo() catch _ { return false }
  true
}
