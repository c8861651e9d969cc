import ./board { Choice }
import ./definitions { EnvelopeId }
import ./helpers { a, ann, b, bo, c, deck, setup_of, three_cards }

type Game { definitions: Definitions, board: Board }

fn Game.new(file: Str) -> Game {
  definitions = setup_of(file).definitions
  Game { definitions, board: Board.new(definitions, [1]) }
}

fn Game.make(edit self, move: Move) -> List<Event> { make(@definitions, edit @board, move) }

test "cards go from the top of a deck to a hand, and on to other piles" {
  var game = Game(three_cards)
  expect game.make(:draw(ann, deck, 2)) == [:drew(ann, a), :drew(ann, b)]
  expect game.make(:discard(a)) == [:discarded(a)]
  expect game.board.cards_in(:discards(deck)) == [a]
  expect game.make(:give(a, bo)) == [:received(bo, a)]
  expect game.make(:put_back(b, :bottom)) == [:put_back(b, :bottom)]
  expect game.board.cards_in(:hand(bo)) == [a] and game.board.cards_in(:deck(deck)) == [c, b]
  expect game.board.revelations == 2
}

test "drawing a card that was peeked at reveals nothing more" {
  var game = Game(three_cards)
  expect game.make(:peek(deck, 2)) == [:peeked(a), :peeked(b)]
  expect game.make(:draw(bo, deck, 2)) == [:drew(bo, a), :drew(bo, b)]
  expect game.board.revelations == 2
}

test "a reshuffle brings back discards, but not destroyed cards" {
  var game = Game(three_cards)
  _ = game.make(:draw(ann, deck, 2))
  _ = game.make(:discard(a))
  _ = game.make(:destroy(b))
  _ = game.make(:shuffle(deck))
  expect game.board.cards_in(:deck(deck)) == [c]
  _ = game.make(:reshuffle(deck))
  expect game.board.cards_in(:deck(deck)).sorted() == [a, c]
  expect not game.board.spot(a).is_face_up
}

test "impossible moves are refused" {
  var game = Game(three_cards)
  _ = game.make(:draw(ann, deck, 2))
  expect game.make(:draw(ann, deck, 2)) fails :too_few_cards(_, 1)
  expect game.make(:peek(deck, Int.max_value())) fails :too_few_cards(_, 1)
  expect game.make(:destroy(c)) fails :not_in_play(_)
  expect game.make(:give(a, ann)) fails :already_there(_)
  _ = game.make(:discard(a))
  expect game.make(:discard(a)) fails :already_there(_)
  _ = game.make(:destroy(b))
  move: Move = each(:give(b, ann), :discard(b), :put_back(b, :top), :destroy(b))
  expect game.make(move) fails :destroyed(_)
}

const letter = EnvelopeId(0)

test "effects happen in order, and each is finished before the next" {
  var game = Game("""
    deck d in order
    card a: A
      then draw d
      then destroy this
    card b: B
      then discard this
      then discard c
      then destroy c
      then destroy c
      then draw d
    card c: C
    """)
  expect game.make(:draw(ann, deck, 1)) == [
    :drew(ann, a),
    :drew(ann, b),
    :discarded(b),
    :destroyed_face_down(c),
    :ran_out(deck),
    :destroyed(a),
  ]
  expect game.board.cards_in(:destroyed) == [a, c]
}

test "an envelope opens once, and shows only the cards that go to a hand" {
  var game = Game("""
    deck d in order
    card a: A
    envelope letter: Open me
      then open letter
      then discard b
    card b for d: B
    card c into d: C
    """)
  expect game.make(:open(bo, letter))
    == [:opened(bo, letter), :found_in_envelope(bo, b), :added(deck, 1), :discarded(b)]
  expect game.board.cards_in(:deck(deck)).sorted() == [a, c] and game.board.seen.keys() == [b]
  expect game.make(:open(bo, letter)) fails :already_open(_)
}

test "an envelope's cards for two decks are each shuffled into their own" {
  var game = Game("""
    envelope letter: Open me
    card a into d: A
    card b into e: B
    card c into d: C
    deck d
    deck e
    """)
  other = DeckId(1)
  expect game.make(:open(bo, letter)) == [:opened(bo, letter), :added(deck, 2), :added(other, 1)]
  expect game.board.cards_in(:deck(deck)).sorted() == [a, c]
  expect game.board.cards_in(:deck(other)) == [b]
}

test "only an effect opens a locked envelope, and a peek sets off no effect" {
  var game = Game("deck d\ncard a: A\nthen open letter\nlocked envelope letter: Wait")
  expect game.make(:open(ann, letter)) fails :locked(_)
  expect game.make(:peek(deck, 1)) == [:peeked(a)]
  expect game.make(:draw(ann, deck, 1)) == [:drew(ann, a), :opened(ann, letter)]
  expect game.board.revelations == 2
}

test "a card that was destroyed in its envelope stays destroyed when that's opened" {
  var game = Game("deck d\ncard a: A\nthen destroy b\nenvelope letter: L\ncard b into d: B")
  expect game.make(:draw(ann, deck, 1)) == [:drew(ann, a), :destroyed_face_down(b)]
  expect game.make(:open(ann, letter)) == [:opened(ann, letter)]
  expect game.board.cards_in(:destroyed) == [b]
}

test "a card that draws itself doesn't go on forever" {
  var game = Game("deck d\ncard a: A\nthen discard this\nthen reshuffle d\nthen draw d")
  expect game.make(:draw(ann, deck, 1))
    == [:drew(ann, a), :discarded(a), :reshuffled(deck), :drew(ann, a), :effects_skipped(a)]
}

test "choices queue as their cards and letters are shown, and the move still finishes" {
  var game = Game("""
    deck d in order
    card a: A
      then open letter
      then draw d
      then destroy this
      option x: X
    card b: B
      option x: X
    card c: C
    locked envelope letter: L
      then destroy hidden
      option x: X
    card found for d: F
      option x: X
    deck e
    card hidden: H
      option x: X
    """)
  expect game.make(:draw(bo, deck, 2)).last() == :drew(bo, c)
  sources = game.board.waiting.map(choice => choice.source)
  expect sources == [:card(a), :letter(letter), :card(b)]
  expect game.board.waiting.all(choice => choice.player == bo)
}

test "a card asks once in a chain, and again in the next" {
  var game = Game("""
    deck d in order
    card a: A
      then draw e
      then discard b
      then reshuffle e
      then draw e
      then discard b
      then reshuffle e
    card c: C
      then draw e
    deck e
    card b: B
      option x: X
    """)
  asker = CardId(2)
  expect game.make(:draw(ann, deck, 2)).count(event => event == :effects_skipped(asker)) == 1
  expect game.board.waiting.map(choice => choice.source) == [:card(asker), :card(asker)]
}

test "a waiting choice stops a draw, a peek, a search or an opening, before any other reason does" {
  var game = Game("deck d in order\ncard a: A\noption x: X\ncard b: B\nlocked envelope letter: L")
  _ = game.make(:peek(deck, 1))
  _ = game.make(:draw(ann, deck, 1))
  move: Move = each(
    :draw(bo, deck, 1),
    :draw(bo, deck, 9),
    :peek(deck, 1),
    :search(bo, deck, "a"),
    :search(bo, deck, "b"),
    :open(bo, letter),
  )
  expect refusals.refusal(game.definitions, game.board, move)
    == :must_choose(Choice { player: ann, source: :card(a) })
  for tidying in [Move.give(a, bo), :discard(a), :shuffle(deck), :destroy(a)] {
    _ = game.make(tidying)
  }

  expect game.board.waiting == [Choice { player: ann, source: :card(a) }]
}

test "an option needs its card in any hand, and its effects are one new chain for the chooser" {
  var game = Game("""
    deck d in order
    card a: A
      then draw d
      option Pay needs b: Pay.
        then discard this
        then reshuffle d
        then draw d
        then discard this
        then reshuffle d
        then draw d
      option go: Go.
    card b: B
    """)
  expect game.make(:choose("go")) fails :no_choice
  _ = game.make(:draw(bo, deck, 1))
  expect game.make(:choose("stay")) fails :must_choose(_)
  _ = game.make(:discard(b))
  expect refusals.refusal(game.definitions, game.board, :choose("pay")) == :needs(b)
  _ = game.make(:give(b, ann))
  redraw: List<Event> = [:discarded(a), :reshuffled(deck), :drew(bo, a)]
  expect game.make(:choose("pay"))
    == [Event.chose(bo, OptionId { source: :card(a), number: 0 })]
      + redraw
      + [:ran_out(deck)]
      + redraw
      + [:effects_skipped(a)]
  expect game.board.waiting == [Choice { player: bo, source: :card(a) }]
}

test "a search takes one card from anywhere in the deck, and sets nothing off" {
  var game = Game("deck d in order\ncard a: A\ncard Bell: B\nthen draw d\noption x: X\ncard c: C")
  _ = game.make(:peek(deck, 1))
  expect game.make(:search(bo, deck, "bELL")) == [:found_by_search(bo, b)]
  expect game.board.cards_in(:hand(bo)) == [b] and game.board.waiting.is_empty()
  expect game.board.in_sight(:deck(deck)) == [a, none] and game.board.revelations == 2
  expect game.make(:search(ann, deck, "a")) == [:found_by_search(ann, a)]
  expect game.board.revelations == 2
}

test "a search for a seen card that's elsewhere is refused" {
  var game = Game("{three_cards}\ncard e: E\ndeck other\ncard f: F")
  _ = game.make(:draw(ann, deck, 3))
  _ = game.make(:discard(a))
  _ = game.make(:destroy(b))
  _ = game.make(:peek(DeckId(1), 1))
  expect game.make(:search(bo, deck, each("a", "b", "c", "f"))) fails :not_in_deck(_)
}

const scattered = "deck d\ncard a: A\ndeck e\ncard b: B\nenvelope letter: L\ncard c into d: C"

test "it's a revelation that a name isn't among a deck's unseen cards" {
  var game = Game(scattered)
  spots = copy game.board.spots
  name = each("b", "c", "zebra")
  expect game.make(:search(bo, deck, name)) == [:missed(bo, deck, name)]
  expect game.board.spots == spots and game.board.seen.is_empty() and game.board.revelations == 1
}

test "a search for an unseen name is refused if the deck has only seen cards, or none" {
  var game = Game(scattered)
  _ = game.make(each(Move.peek(deck, 1), :draw(ann, deck, 1)))
  if each(true, false) { _ = game.make(:shuffle(deck)) }
  expect game.make(:search(bo, deck, each("b", "c", "zebra"))) fails :not_in_deck(_)
}

test "a miss is news once, until an envelope adds cards to that deck" {
  var game = Game("{scattered}\nenvelope other: O\ncard f into e: F\ncard g for d: G")
  _ = game.make(:search(bo, deck, "c"))
  _ = game.make(:search(bo, deck, "g"))
  for move in [Move.shuffle(deck), :search(bo, DeckId(1), "c"), :open(bo, EnvelopeId(1))] {
    _ = game.make(move)
    expect game.make(:search(ann, deck, "C")) fails :not_in_deck(_)
  }

  // A card that has been seen can still be put in the deck, and found there.
  g = CardId(4)
  _ = game.make(:discard(g))
  _ = game.make(:reshuffle(deck))
  expect game.make(:search(ann, deck, "g")) == [:found_by_search(ann, g)]
  expect game.make(:search(ann, deck, "c")) fails :not_in_deck(_)
  _ = game.make(:open(bo, letter))
  expect game.make(:search(ann, deck, "c")) == [:found_by_search(ann, c)]
}

test "a miss covers every way of writing the name" {
  var game = Game(scattered)
  (first, second) = each(("été", "E\u{301}TE\u{301}"), ("straße", "STRASSE"))
  _ = game.make(:search(bo, deck, first))
  expect game.make(:search(bo, deck, second)) fails :not_in_deck(_)
}
