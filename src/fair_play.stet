// What a move may do to the board. This is only for claims, and stays apart from the code.
import unicode
import ./board { Board, Choice, Miss, all_have_options, can_follow, keeps_choices }
import ./definitions { CardId, DeckId, Definitions, OptionId }
import ./events { Event }
import ./moves { Move }

// What every move keeps to, and every step of one. The oldest choices that it answered are gone,
// and any new ones have options and wait at the back. If it answered none, it uncovered no outcome.
pub spec fn is_lawful(
  definitions: Definitions,
  before: Board,
  after: Board,
  events: [Event],
  answered: Size,
) -> Bool {
  is_fair(before, after, events)
    and after.is_sorted_out(definitions)
    and keeps_misses(definitions, before, after, events)
    and keeps_choices(before, after, answered)
    and (if all_have_options(before.waiting, definitions) {
      all_have_options(after.waiting, definitions)
    })
    and if answered == 0 { identical(after.chosen, before.chosen) }
}

// The moves in between kept the board's rules, and they count as a revelation if they told any
// news.
pub spec fn is_fair(before: Board, after: Board, events: [Event]) -> Bool {
  can_follow(before, after)
    and (every event in events { event.is_public(after) })
    and if after.revelations == before.revelations {
      every event in events { event.is_old_news(before) }
    }
}

// The misses are still true, and a deck only forgets one if the players are told that it gained
// cards.
pub spec fn keeps_misses(
  definitions: Definitions,
  before: Board,
  after: Board,
  events: [Event],
) -> Bool {
  (if before.has_true_misses(definitions) { after.has_true_misses(definitions) })
    and every miss in before.misses {
      after.misses.has(miss)
        or any event in events { event is :added(deck, _) and deck == miss.deck }
    }
}

// Choosing uncovers the outcome of the oldest choice's option by that name, and reports it first.
// No other outcome is uncovered, by any move.
pub spec fn uncovers(
  definitions: Definitions,
  before: Board,
  after: Board,
  move: Move,
  events: [Event],
) -> Bool {
  :choose(name) = move else return identical(after.chosen, before.chosen)
  events.first() is some(:chose(player, id))
    and before.waiting.first() == Choice { player, source: id.source }
    and unicode.name_key(definitions.option(id).name) == unicode.name_key(name)
    and every option: OptionId {
      after.chosen.has(option) == (before.chosen.has(option) or option == id)
    }
}

// A search moves at most one card, which has that name, from that deck to that hand. Every other
// card keeps its pile and its height, and stays face up or face down. It only finds nothing if the
// card isn't there and nobody has missed it there already, and it's a revelation unless it finds a
// card that was face up.
pub spec fn searches(
  definitions: Definitions,
  before: Board,
  after: Board,
  move: Move,
  events: [Event],
) -> Bool {
  :search(player, deck, name) = move else return true
  is_revelation = after.revelations > before.revelations
  after.waiting == before.waiting
    and identical(after.opened, before.opened)
    and if events is [:found_by_search(finder, card)] {
      finder == player
        and lies_in(definitions, before, card, deck, name)
        and after.spot(card).pile == :hand(player)
        and (every i, spot in before.spots { i == Int(card) or after.spots[i] == spot })
        and is_revelation == not before.spot(card).is_face_up
    } else {
      events == [:missed(player, deck, name)]
        and (every card: CardId { not lies_in(definitions, before, card, deck, name) })
        and after.spots == before.spots
        and not before.misses.has(Miss(deck, name))
        and after.misses.has(Miss(deck, name))
        and is_revelation
    }
}

// So no search brings back a destroyed card, or takes one out of an envelope or a discard pile.
pub proof fn searches_only_decks(
  definitions: Definitions,
  before: Board,
  after: Board,
  move: Move,
  events: [Event],
) {
  require move is :search(_, _, _), before.is_sorted_out(definitions), can_follow(before, after)
  require searches(definitions, before, after, move, events)
  claim every i, spot in before.spots { spot.pile is :deck(_) or after.spots[i] == spot }
}

// The card has this name, and is in this deck.
pub spec fn lies_in(
  definitions: Definitions,
  board: Board,
  card: CardId,
  deck: DeckId,
  name: Str,
) -> Bool {
  board.has(card)
    and board.spot(card).pile == :deck(deck)
    and unicode.name_key(definitions.cards[card].name) == unicode.name_key(name)
}
