// Opening an envelope, and putting its cards where they belong.
import ./board { Board, Pile }
import ./definitions { Card, CardId, Definitions, EnvelopeId }
import ./events { Event }
import ./fair_play { is_lawful }
import ./setup { PlayerId }

pub fn open(
  definitions: Definitions,
  edit board: Board,
  player: PlayerId,
  envelope: EnvelopeId,
) -> List<Event> {
  proved require board.is_sorted_out(definitions)
  claim is_lawful(definitions, old board, board, result, answered: 0)
  claim board.revelations > old board.revelations and board.opened.has(envelope)

  // The envelope is emptied, each card to the place that's printed for it, and no other card moves.
  claim every card: CardId {
    if board.has(card) {
      was = (old board).spot(card).pile
      board.spot(card).pile
        == if was == :envelope(envelope) {
          destination(definitions.cards[card], player)
        } else {
          was
        }
    }
  }

  board.break_seal(envelope)
  contents = board.cards_in(:envelope(envelope))
  for_hand = contents.filter(card => not goes_into_deck(definitions.cards[card]))
  for_decks = contents.filter(card => goes_into_deck(definitions.cards[card]))
  var events: List<Event> = [:opened(player, envelope)]
  events.append(hand_over(definitions, edit board, for_hand, player))
  events.append(add_to_decks(definitions, edit board, for_decks))
  events
}

fn goes_into_deck(card: Card) -> Bool {
  card.sealed is some(sealed) and sealed.destination is :deck
}

fn hand_over(
  definitions: Definitions,
  edit board: Board,
  cards: [CardId],
  player: PlayerId,
) -> List<Event> {
  proved require board.is_sorted_out(definitions) and are_sealed(board, cards)
  claim is_lawful(definitions, old board, board, result, answered: 0)
  claim every card: CardId {
    if board.has(card) {
      board.spot(card).pile
        == if cards.has(card) { :hand(player) } else { (old board).spot(card).pile }
    }
  }

  for card in cards { board.put(card, :hand(player)) }

  cards.map(card => :found_in_envelope(player, card))
}

// Shuffles each card into its own deck, unseen.
fn add_to_decks(definitions: Definitions, edit board: Board, cards: [CardId]) -> List<Event> {
  proved require board.is_sorted_out(definitions) and are_sealed(board, cards)
  claim is_lawful(definitions, old board, board, result, answered: 0)
  claim every card: CardId {
    if board.has(card) {
      board.spot(card).pile
        == if cards.has(card) {
          :deck(definitions.cards[card].deck)
        } else {
          (old board).spot(card).pile
        }
    }
  }

  var events = List<Event>()
  decks = Set.of(cards.map(card => definitions.cards[card].deck))
  for deck in decks {
    invariant is_lawful(definitions, old board, board, events, answered: 0)
    invariant every card: CardId {
      if board.has(card) {
        home = definitions.cards[card].deck
        is_added = cards.has(card) and not _rest.has(home)
        board.spot(card).pile == if is_added { :deck(home) } else { (old board).spot(card).pile }
      }
    }

    added = cards.filter(card => definitions.cards[card].deck == deck)
    board.forget_misses(deck)
    board.shuffle_in(added, deck)
    events.push(:added(deck, added.size))
  }

  events
}

spec fn are_sealed(board: Board, cards: [CardId]) -> Bool {
  every card in cards { board.has(card) and board.spot(card).pile is :envelope(_) }
}

spec fn is_for_deck(card: Card) -> Bool { card.sealed?.destination == :deck }

spec fn destination(card: Card, opener: PlayerId) -> Pile {
  if is_for_deck(card) { :deck(card.deck) } else { :hand(opener) }
}
