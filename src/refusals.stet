// Which moves can't be made, and why.
import ./board { Board, Choice, Miss }
import ./definitions { CardId, DeckId, Definitions, EnvelopeId }
import ./moves { Move }

pub type Refusal =
  | too_few_cards(DeckId, left: Size)
  | not_in_play(CardId)
  | destroyed(CardId)
  | already_there(CardId)
  | already_open(EnvelopeId)
  | locked(EnvelopeId)
  | must_choose(Choice)
  | no_choice
  | needs(CardId)
  | not_in_deck(DeckId)

// The refusal names no card that's unseen, unless the waiting choice's options have named it.
pub spec fn Refusal.is_public(self, definitions: Definitions, board: Board) -> Bool {
  match self {
    :not_in_play(card) | :destroyed(card) | :already_there(card) => board.seen.has(card)
    :must_choose(choice) => board.waiting.first() == choice
    :needs(card) => board.waiting.first() is some(choice)
      and definitions.has_options(choice.source)
      and any option in definitions.face(choice.source).options { option.needs == card }
    :too_few_cards(_, _) | :already_open(_) | :locked(_) | :no_choice | :not_in_deck(_) => true
  }
}

// A refusal leaves no trace, so it may only depend on what the players already know.
pub fn refusal(definitions: Definitions, board: Board, move: Move) -> Refusal? {
  if move is :draw(_, _, _) | :peek(_, _) | :search(_, _, _) | :open(_, _)
      and board.waiting.first() is some(choice) {
    return :must_choose(choice)
  }

  match move {
    :draw(_, deck, count) | :peek(deck, count) => {
      left = board.in_sight(:deck(deck)).size
      if count > left { :too_few_cards(deck, left) } else { none }
    }
    :search(_, deck, name) => if may_be_in(definitions, board, deck, name) {
      none
    } else {
      :not_in_deck(deck)
    }
    :discard(card) if board.spot(card).pile == :discards(definitions.cards[card].deck) =>
      :already_there(card)
    :give(card, player) if board.spot(card).pile == :hand(player) => :already_there(card)
    :discard(card) | :destroy(card) | :give(card, _) | :put_back(card, _) => match board.spot(
      card
    ).pile {
      :hand(_) | :discards(_) => none
      :deck(_) | :envelope(_) => :not_in_play(card)
      :destroyed => :destroyed(card)
    }
    :open(_, envelope) if board.opened.has(envelope) => :already_open(envelope)
    :open(_, envelope) if definitions.envelopes[envelope].is_locked => :locked(envelope)
    :open(_, _) | :shuffle(_) | :reshuffle(_) => none
    :choose(name) => {
      choice = board.waiting.first() else return :no_choice
      face = definitions.face(choice.source)
      number = face.find_option(name) else return :must_choose(choice)
      if face.options[number].needs is some(card) and board.spot(card).pile is not :hand(_) {
        :needs(card)
      } else {
        none
      }
    }
  }
}

// For all that the players know, the deck may have a card by this name.
fn may_be_in(definitions: Definitions, board: Board, deck: DeckId, name: Str) -> Bool {
  if definitions.find_card(board.seen.keys(), name) is some(card) {
    board.spot(card).pile == :deck(deck)
  } else {
    definitions.allows_name(name)
      and not board.misses.has(Miss(deck, name))
      and board.has_unseen_card(:deck(deck))
  }
}
