// The moves that players can make, and what each does to the board.
import ./board { Board, End, can_follow }
import ./definitions { CardId, DeckId, Definitions }
import ./setup { PlayerId }

pub type Count = Int where it >= 1

pub type Move =
  | draw(PlayerId, DeckId, Count)
  | peek(DeckId, Count)
  | discard(CardId)
  | destroy(CardId)
  | give(CardId, PlayerId)
  | put_back(CardId, End)
  | shuffle(DeckId)
  | reshuffle(DeckId)

// Something that the players are told. A move has one or more.
pub type Event =
  | drew(PlayerId, CardId)
  | peeked(CardId)
  | discarded(CardId)
  | destroyed(CardId)
  | received(PlayerId, CardId)
  | put_back(CardId, End)
  | shuffled(DeckId)
  | reshuffled(DeckId)

pub type Refusal =
  | too_few_cards(DeckId, left: Size)
  | not_in_play(CardId)
  | destroyed(CardId)
  | already_there(CardId)

// A refusal leaves no trace, so it may only depend on what the players already know.
pub fn refusal(definitions: Definitions, board: Board, move: Move) -> Refusal? {
  match move {
    :draw(_, deck, count) | :peek(deck, count) => {
      left = board.cards_in(:deck(deck)).size
      if count > left { :too_few_cards(deck, left) } else { none }
    }
    :discard(card) if board.spot(card).pile == :discards(definitions.cards[card].deck) =>
      :already_there(card)
    :give(card, player) if board.spot(card).pile == :hand(player) => :already_there(card)
    :discard(card) | :destroy(card) | :give(card, _) | :put_back(card, _) => match board.spot(
      card
    ).pile {
      :hand(_) | :discards(_) => none
      :deck(_) | :envelope(_) => :not_in_play(card)
      :destroyed => :destroyed(card)
    }
    :shuffle(_) | :reshuffle(_) => none
  }
}

pub fn make(definitions: Definitions, edit board: Board, move: Move) -> List<Event> fails Refusal
    uses nothing {
  claim fails == (refusal(definitions, old board, move) is not none)
  claim if fails { identical(board, old board) }
  claim can_follow(old board, board)

  if refusal(definitions, board, move) is some(reason) { fail reason }
  match move {
    :draw(player, deck, count) => {
      cards = board.cards_in(:deck(deck))
      var events = List<Event>()
      for card in cards[..count] {
        board.put(card, :hand(player))
        events.push(:drew(player, card))
      }

      events
    }
    :peek(deck, count) => peek(edit board, deck, count)
    :discard(card) => {
      board.put(card, :discards(definitions.cards[card].deck))
      [:discarded(card)]
    }
    :destroy(card) => {
      board.put(card, :destroyed)
      [:destroyed(card)]
    }
    :give(card, player) => {
      board.put(card, :hand(player))
      [:received(player, card)]
    }
    :put_back(card, end) => {
      board.put(card, :deck(definitions.cards[card].deck), end)
      [:put_back(card, end)]
    }
    :shuffle(deck) => {
      board.shuffle(deck)
      [:shuffled(deck)]
    }
    :reshuffle(deck) => {
      board.shuffle_in(board.cards_in(:discards(deck)), deck)
      [:reshuffled(deck)]
    }
  }
}

fn peek(edit board: Board, deck: DeckId, count: Count) -> List<Event> {
  claim can_follow(old board, board)

  cards = board.cards_in(:deck(deck))
  var events = List<Event>()
  for card in cards[..count] {
    invariant can_follow(old board, board)

    board.turn_over(card)
    events.push(:peeked(card))
  }

  events
}
