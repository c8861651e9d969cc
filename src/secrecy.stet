// What the players may know of a campaign. This is only for claims.
import ./board { Board, Pile, is_shown }
import ./campaign { Campaign }
import ./definitions { CardId, Definitions, Effect, Face, OptionId, Source }

// The players couldn't tell the two campaigns apart. All that isn't listed here is a secret, and
// may differ: the shuffles to come, the order of the face-down cards, the cards that haven't been
// seen, what's in the sealed envelopes, the outcomes that haven't been chosen, which envelope a
// card came from, and which decks started in order.
pub spec fn look_alike(a: Campaign, b: Campaign) -> Bool {
  a.setup.players == b.setup.players
    and a.history == b.history
    and a.unconfirmed == b.unconfirmed
    and a.rewinds.size == b.rewinds.size
    and (every i, x in a.rewinds {
      x.answered == b.rewinds[i].answered and x.still_waiting == b.rewinds[i].still_waiting
    })
    and boards_look_alike(a.board, b.board)
    and outsides_agree(a.setup.definitions, b.setup.definitions)
    and shown_faces_agree(a.setup.definitions, b.setup.definitions, a.board)
}

spec fn boards_look_alike(a: Board, b: Board) -> Bool {
  identical(a.seen, b.seen)
    and identical(a.opened, b.opened)
    and identical(a.chosen, b.chosen)
    and identical(a.misses, b.misses)
    and a.waiting == b.waiting
    and (every card in a.seen {
      a.has(card) and b.has(card) and a.spot(card).pile == b.spot(card).pile
    })
    and every pile: Pile {
      if a.in_sight(pile) returns x and b.in_sight(pile) returns y { x == y }
    }
}

spec fn outsides_agree(a: Definitions, b: Definitions) -> Bool {
  a.title == b.title
    and a.has_plain_names == b.has_plain_names
    and a.decks.size == b.decks.size
    and (every i, deck in a.decks { deck.name == b.decks[i].name })
    and a.envelopes.size == b.envelopes.size
    and every i, x in a.envelopes {
      y = b.envelopes[i]
      x.name == y.name and x.label == y.label and x.is_locked == y.is_locked
    }
}

spec fn shown_faces_agree(a: Definitions, b: Definitions, board: Board) -> Bool {
  (every card in board.seen {
    a.cards.get(Int(card)) is some(x)
      and b.cards.get(Int(card)) is some(y)
      and x.name == y.name
      and x.title == y.title
      and x.deck == y.deck
      and faces_agree(a, b, x.face, y.face)
  })
    and (every envelope in board.opened {
      a.envelopes.get(Int(envelope)) is some(x)
        and b.envelopes.get(Int(envelope)) is some(y)
        and faces_agree(a, b, x.face, y.face)
    })
    and every id in board.chosen {
      if a.option(id) returns x and b.option(id) returns y {
        x.outcome == y.outcome and names_agree(a, b, x.outcome.effects)
      }
    }
}

// All of a face is printed but its outcomes, so the names of the cards that it mentions are no
// secret.
spec fn faces_agree(a: Definitions, b: Definitions, x: Face, y: Face) -> Bool {
  x.lines == y.lines
    and x.effects == y.effects
    and names_agree(a, b, x.effects)
    and x.options.size == y.options.size
    and every i, option in x.options {
      other = y.options[i]
      option.name == other.name
        and option.label == other.label
        and option.needs == other.needs
        and if option.needs is some(card) { name_agrees(a, b, card) }
    }
}

spec fn names_agree(a: Definitions, b: Definitions, effects: [Effect]) -> Bool {
  every effect in effects {
    if effect is :discard(card) | :destroy(card) { name_agrees(a, b, card) }
  }
}

spec fn name_agrees(a: Definitions, b: Definitions, card: CardId) -> Bool {
  a.cards.get(Int(card)) is some(x) and b.cards.get(Int(card)) is some(y) and x.name == y.name
}

pub proof fn shown_faces_match(a: Campaign, b: Campaign, source: Source) {
  require look_alike(a, b), is_shown(source, a.board.seen, a.board.opened)
  claim if a.setup.definitions.face(source) returns x
      and b.setup.definitions.face(source) returns y {
    faces_agree(a.setup.definitions, b.setup.definitions, x, y)
  }
}

pub proof fn unseen_cards_match(a: Campaign, b: Campaign) {
  require look_alike(a, b)
  claim every pile: Pile {
    if a.board.has_unseen_card(pile) returns x and b.board.has_unseen_card(pile) returns y {
      x == y
    }
  } by {
    prove a.board.seen.keys().filter(card => a.board.spot(card).pile == pile)
      == b.board.seen.keys().filter(card => b.board.spot(card).pile == pile)
  }
}
