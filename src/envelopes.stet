// Opening an envelope, and putting its cards where they belong.
import ./board { Board, Pile, can_follow }
import ./definitions { Card, CardId, DeckId, Definitions, EnvelopeId }
import ./events { Event }
import ./fair_play { keeps_misses }
import ./setup { PlayerId }

pub fn open(
  definitions: Definitions,
  edit board: Board,
  player: PlayerId,
  envelope: EnvelopeId,
) -> List<Event> {
  proved require board.is_sorted_out(definitions)
  claim can_follow(old board, board) and board.revelations > old board.revelations

  claim board.is_sorted_out(definitions)

  claim every event in result { event.is_public(board) }
  claim board.opened.has(envelope)
  claim keeps_misses(definitions, old board, board, result)

  // The envelope is emptied, each card to the place that's printed for it, and no other card moves.
  claim every card: CardId {
    if board.has(card) {
      was = (old board).spot(card).pile
      board.spot(card).pile
        == if was == :envelope(envelope) {
          destination(definitions.cards[card], player)
        } else {
          was
        }
    }
  }

  board.break_seal(envelope)
  var events: List<Event> = [:opened(player, envelope)]
  var decks = Set<DeckId>()
  contents = board.cards_in(:envelope(envelope))
  for done, card in contents {
    invariant every other in contents { board.spot(other).pile is not :destroyed }
    invariant keeps_misses(definitions, old board, board, events)
    invariant board.is_sorted_out(definitions)
    invariant every event in events { event.is_public(board) }
    invariant every other in contents[..done] {
      if is_for_deck(definitions.cards[other]) { decks.has(definitions.cards[other].deck) }
    }

    invariant every other: CardId {
      if board.has(other) {
        is_found = contents[..done].has(other) and not is_for_deck(definitions.cards[other])
        board.spot(other).pile
          == if is_found { :hand(player) } else { (old board).spot(other).pile }
      }
    }

    printed = definitions.cards[card]
    if printed.sealed is some(sealed) and sealed.destination is :deck {
      decks.add(printed.deck)
    } else {
      board.put(card, :hand(player))
      events.push(:found_in_envelope(player, card))
    }
  }

  for deck in decks {
    invariant can_follow(old board, board) and board.revelations > old board.revelations
    invariant keeps_misses(definitions, old board, board, events)
    invariant board.is_sorted_out(definitions)
    invariant every event in events { event.is_public(board) }
    invariant every card: CardId {
      if board.has(card) {
        (was, printed) = ((old board).spot(card).pile, definitions.cards[card])
        stays = was != :envelope(envelope) or (is_for_deck(printed) and _rest.has(printed.deck))
        board.spot(card).pile == if stays { was } else { destination(printed, player) }
      }
    }

    cards = board.cards_in(:envelope(envelope)).filter(card => definitions.cards[card].deck == deck)
    prove every card: CardId {
      cards.has(card)
        == (board.has(card)
          and board.spot(card).pile == :envelope(envelope)
          and definitions.cards[card].deck == deck)
    }

    board.forget_misses(deck)
    board.shuffle_in(cards, deck)
    events.push(:added(deck, cards.size))
  }

  events
}

spec fn is_for_deck(card: Card) -> Bool { card.sealed?.destination == :deck }

spec fn destination(card: Card, opener: PlayerId) -> Pile {
  if is_for_deck(card) { :deck(card.deck) } else { :hand(opener) }
}
