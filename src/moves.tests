import ./helpers { a, ann, b, bo, c, deck, setup_of, three_cards }

type Game { definitions: Definitions, board: Board }

fn Game.new(file: Str) -> Game {
  definitions = setup_of(file).definitions
  Game { definitions, board: Board.new(definitions, [1]) }
}

fn Game.make(edit self, move: Move) -> List<Event> { make(@definitions, edit @board, move) }

test "cards go from the top of a deck to a hand, and on to other piles" {
  var game = Game(three_cards)
  expect game.make(:draw(ann, deck, 2)) == [:drew(ann, a), :drew(ann, b)]
  expect game.make(:discard(a)) == [:discarded(a)]
  expect game.board.cards_in(:discards(deck)) == [a]
  expect game.make(:give(a, bo)) == [:received(bo, a)]
  expect game.make(:put_back(b, :bottom)) == [:put_back(b, :bottom)]
  expect game.board.cards_in(:hand(bo)) == [a] and game.board.cards_in(:deck(deck)) == [c, b]
  expect game.board.revelations == 2
}

test "drawing a card that was peeked at reveals nothing more" {
  var game = Game(three_cards)
  expect game.make(:peek(deck, 2)) == [:peeked(a), :peeked(b)]
  expect game.make(:draw(bo, deck, 2)) == [:drew(bo, a), :drew(bo, b)]
  expect game.board.revelations == 2
}

test "a reshuffle brings back discards, but not destroyed cards" {
  var game = Game(three_cards)
  _ = game.make(:draw(ann, deck, 2))
  _ = game.make(:discard(a))
  _ = game.make(:destroy(b))
  _ = game.make(:shuffle(deck))
  expect game.board.cards_in(:deck(deck)) == [c]
  _ = game.make(:reshuffle(deck))
  expect game.board.cards_in(:deck(deck)).sorted() == [a, c]
  expect not game.board.spot(a).is_face_up
}

test "impossible moves are refused" {
  var game = Game(three_cards)
  _ = game.make(:draw(ann, deck, 2))
  expect game.make(:draw(ann, deck, 2)) fails :too_few_cards(_, 1)
  expect game.make(:peek(deck, Int.max_value())) fails :too_few_cards(_, 1)
  expect game.make(:destroy(c)) fails :not_in_play(_)
  expect game.make(:give(a, ann)) fails :already_there(_)
  _ = game.make(:discard(a))
  expect game.make(:discard(a)) fails :already_there(_)
  _ = game.make(:destroy(b))
  move: Move = each(:give(b, ann), :discard(b), :put_back(b, :top), :destroy(b))
  expect game.make(move) fails :destroyed(_)
}
