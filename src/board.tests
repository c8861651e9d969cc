import ./definitions_file

const deck = DeckId(0)

fn board_of(heading: Str, secret: Str) -> Board {
  file = "campaign T\n{heading}\ncard a: A\ncard b: B\ncard c: C\nenvelope e: E\ncard x for d: X"
  Board.new(definitions_file.parse(file), copy secret.bytes)
}

fn Board.order(self) -> List<Int> { @cards_in(:deck(deck)).map(card => Int(card)) }

test "cards start face down, in their deck or their envelope" {
  board = board_of("deck d in order", "secret")
  expect board.order() == [0, 1, 2]
  expect board.cards_in(:envelope(EnvelopeId(0))) == [CardId(3)]
  expect board.seen.is_empty() and not board.spots.any(spot => spot.is_face_up)
}

test "a card goes on the top or the bottom" {
  var board = board_of("deck d in order", "secret")
  board.put(CardId(0), :deck(deck), :bottom)
  board.put(CardId(3), :deck(deck), :bottom)
  board.put(CardId(2), :deck(deck), :top)
  expect board.order() == [2, 1, 0, 3]
}

test "turning a card over is a revelation once, and again after a shuffle" {
  var board = board_of("deck d", "secret")
  board.turn_over(CardId(1))
  board.turn_over(CardId(1))
  expect board.revelations == 1
  board.shuffle(deck)
  expect board.seen.keys() == [CardId(1)] and not board.spot(CardId(1)).is_face_up
  board.turn_over(CardId(1))
  expect board.revelations == 2
}

test "every order is about as likely, from one campaign or one shuffle to the next" {
  var by_secret = Map<List<Int>, Int>(), by_shuffle = Map<List<Int>, Int>()
  var board = board_of("deck d", "secret")
  for i in 0..1200 {
    by_secret.increment(board_of("deck d", "secret {i}").order())
    board.shuffle(deck)
    by_shuffle.increment(board.order())
  }

  for counts in [by_secret, by_shuffle] {
    expect counts.size == 6 and counts.all((_, count) => 150 < count < 250)
  }
}

// Two decks have 20 cards each, so two fair shuffles will never be the same.
fn large_board(take secret: Secret, second_heading: Str = "deck e") -> Board {
  var file = "campaign T\ndeck d\n"
  for i in 0..40 {
    if i == 20 { file.add("{second_heading}\n") }
    file.add("card c{i}: C\n")
  }

  Board.new(definitions_file.parse(file), secret)
}

fn Board.second_order(self) -> List<Int> { @cards_in(:deck(DeckId(1))).map(card => Int(card) - 20) }

test "each deck starts with a shuffle of its own, unless it's in order" {
  board = large_board([1])
  expect not board.order().is_sorted() and not board.second_order().is_sorted()
  expect board.order() != board.second_order()
  expect large_board([1], "deck e in order").second_order().is_sorted()
}

test "every deck starts shuffled, however many there are" {
  var file = "campaign T\n"
  for i in 0..30 {
    file.add("deck d{i}\n")
    for j in 0..15 { file.add("card c{i}-{j}: C\n") }
  }

  board = Board.new(definitions_file.parse(file), [1])
  for i in 0..30 { expect not board.cards_in(:deck(DeckId(i))).is_sorted() }
}

test "every bit of the secret changes the shuffles" {
  var orders = Set<List<Int>>()
  for bit in 0..256 {
    var secret = List.filled(32, u8(0))
    secret[bit / 8] = u8(1 << (bit % 8))
    orders.add(large_board(secret).order())
  }

  expect orders.size == 256
}

test "knowing how one shuffle moved the cards says nothing about the next" {
  var board = large_board([1]), rearrangements = Set<List<Int?>>()
  for _ in 0..300 {
    before = board.order()
    board.shuffle(deck)
    rearrangements.add(board.order().map(card => before.find(card)))
  }

  expect rearrangements.size == 300
}

test "any card of a large deck can be shuffled to any place" {
  var board = large_board([1]), counts = Map<(Int, Int), Int>()
  for _ in 0..2000 {
    before = board.order()
    board.shuffle(deck)
    for to, card in board.order() {
      counts.increment((before.find(card) else panic("a shuffle keeps its cards"), to))
    }
  }

  expect counts.size == 400 and counts.all((_, count) => 60 < count < 140)
}
