import ./definitions_file

const deck = DeckId(0)

fn board_of(heading: Str, secret: Str) -> Board {
  file = "campaign T\n{heading}\ncard a: A\ncard b: B\ncard c: C\nenvelope e: E\ncard x for d: X"
  Board.new(definitions_file.parse(file), copy secret.bytes)
}

fn Board.order(self) -> List<Int> { @cards_in(:deck(deck)).map(card => Int(card)) }

test "cards start face down, in their deck or their envelope" {
  board = board_of("deck d in order", "secret")
  expect board.order() == [0, 1, 2]
  expect board.cards_in(:envelope(EnvelopeId(0))) == [CardId(3)]
  expect board.seen.is_empty() and not board.spots.any(spot => spot.is_face_up)
}

test "a card goes on the top or the bottom" {
  var board = board_of("deck d in order", "secret")
  board.put(CardId(0), :deck(deck), :bottom)
  board.put(CardId(3), :deck(deck), :bottom)
  board.put(CardId(2), :deck(deck), :top)
  expect board.order() == [2, 1, 0, 3]
}

test "turning a card over is a revelation once, and again after a shuffle" {
  var board = board_of("deck d", "secret")
  board.turn_over(CardId(1))
  board.turn_over(CardId(1))
  expect board.revelations == 1
  board.shuffle(deck)
  expect board.seen.keys() == [CardId(1)] and not board.spot(CardId(1)).is_face_up
  board.turn_over(CardId(1))
  expect board.revelations == 2
}

test "every order is about as likely, from one campaign or one shuffle to the next" {
  var by_secret = Map<List<Int>, Int>(), by_shuffle = Map<List<Int>, Int>()
  var board = board_of("deck d", "secret")
  for i in 0..1200 {
    by_secret.increment(board_of("deck d", "secret {i}").order())
    board.shuffle(deck)
    by_shuffle.increment(board.order())
  }

  for counts in [by_secret, by_shuffle] {
    expect counts.size == 6 and counts.all((_, count) => 150 < count < 250)
  }
}
