// The moves that players can make, and how each is carried out.
import ./board { Board, Choice, End, Miss }
import ./definitions { CardId, DeckId, Definitions, EnvelopeId, OptionId }
import ./effects
import ./events { Event }
import ./fair_play { is_fair, is_lawful, searches, uncovers }
import ./refusals { Refusal }
import ./setup { PlayerId }

pub type Count = Int where it >= 1

pub type Move =
  | draw(PlayerId, DeckId, Count)
  | peek(DeckId, Count)
  | discard(CardId)
  | destroy(CardId)
  | give(CardId, PlayerId)
  | put_back(CardId, End)
  | shuffle(DeckId)
  | reshuffle(DeckId)
  | open(PlayerId, EnvelopeId)
  | choose(name: Text)                    // Answers the oldest choice.
  | search(PlayerId, DeckId, name: Text)  // The name may be an unseen card's, or no card's.

pub fn Move.choices_answered(self) -> Size {
  if self is :choose(_) { 1 } else { 0 }
}

// The move names no card that's unseen.
pub spec fn Move.is_public(self, board: Board) -> Bool {
  if self is :discard(card) | :destroy(card) | :give(card, _) | :put_back(card, _) {
    board.seen.has(card)
  }
}

// The move only rearranges cards, so a mistake in it can always be taken back.
pub spec fn Move.is_tidying(self) -> Bool {
  self is not :draw(_, _, _) | :peek(_, _) | :search(_, _, _) | :open(_, _) | :choose(_)
}

// Makes the move with all of its consequences, and returns what the players are to be told.
pub fn make(definitions: Definitions, edit board: Board, move: Move) -> List<Event> fails Refusal
    uses nothing {
  proved require board.is_sorted_out(definitions)
  claim fails == (refusals.refusal(definitions, old board, move) is not none)
  claim if fails { identical(board, old board) }
  claim if succeeds {
    is_lawful(definitions, old board, board, result, move.choices_answered())
      and uncovers(definitions, old board, board, move, result)
      and searches(definitions, old board, board, move, result)
  }

  claim if move.is_tidying() { board.revelations == old board.revelations }

  if refusals.refusal(definitions, board, move) is some(reason) { fail reason }
  match move {
    :draw(player, deck, count) => draw(definitions, edit board, player, deck, count)
    :open(player, envelope) => effects.resolve(definitions, edit board, player, [:open(envelope)])
    :choose(name) => choose(definitions, edit board, name)
    :peek(deck, count) => peek(edit board, deck, count)
    :search(player, deck, name) => search(definitions, edit board, player, deck, name)
    :discard(card) => effects.discard(definitions, edit board, card)
    :destroy(card) => effects.destroy(edit board, card)
    :shuffle(deck) => effects.shuffle(edit board, deck)
    :reshuffle(deck) => effects.reshuffle(edit board, deck)
    :give(card, player) => {
      board.put(card, :hand(player))
      [:received(player, card)]
    }
    :put_back(card, end) => {
      board.put(card, :deck(definitions.cards[card].deck), end)
      [:put_back(card, end)]
    }
  }
}

// Each card's consequences are finished before the next card is drawn.
fn draw(
  definitions: Definitions,
  edit board: Board,
  player: PlayerId,
  deck: DeckId,
  count: Count,
) -> List<Event> {
  proved require board.is_sorted_out(definitions)
  claim is_lawful(definitions, old board, board, result, answered: 0)

  var events = List<Event>()
  for _ in 0..count {
    events.append(effects.resolve(definitions, edit board, player, [:draw(deck)]))
  }

  events
}

fn choose(definitions: Definitions, edit board: Board, name: Str) -> List<Event> {
  proved require board.is_sorted_out(definitions)
  claim is_lawful(definitions, old board, board, result, answered: 1)
  claim uncovers(definitions, old board, board, :choose(name), result)

  Choice { player, source } = board.waiting[0]
  number = definitions.face(source).find_option(name) else panic("the move wasn't refused")
  option = OptionId { source, number }
  board.answer(option)
  var events: List<Event> = [:chose(player, option)]
  events.append(
    effects.resolve(definitions, edit board, player, definitions.option(option).outcome.effects)
  )
  events
}

fn peek(edit board: Board, deck: DeckId, count: Count) -> List<Event> {
  claim is_fair(old board, board, result)

  cards = board.cards_in(:deck(deck))
  var events = List<Event>()
  for card in cards[..count] {
    invariant is_fair(old board, board, events)

    board.turn_over(card)
    events.push(:peeked(card))
  }

  events
}

// The players thought that the card might be there, so it's news if it isn't.
fn search(
  definitions: Definitions,
  edit board: Board,
  player: PlayerId,
  deck: DeckId,
  name: Str,
) -> List<Event> {
  proved require board.is_sorted_out(definitions)
  claim is_lawful(definitions, old board, board, result, answered: 0)

  if definitions.find_card(board.cards_in(:deck(deck)), name) is some(card) {
    board.put(card, :hand(player))
    [:found_by_search(player, card)]
  } else {
    board.rule_out(Miss(deck, name))
    [:missed(player, deck, name)]
  }
}
