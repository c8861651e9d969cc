// What the players may know of a campaign. This is only for claims.
import ./board { Board, Pile }
import ./campaign { Campaign }
import ./definitions { CardId, Definitions, EnvelopeId, Face }

// The players couldn't tell the two campaigns apart. All that isn't listed here is a secret, and
// may differ: the shuffles to come, the order of the face-down cards, the cards that haven't been
// seen, what's in the sealed envelopes, which envelope a card came from, and which decks started in
// order.
pub spec fn look_alike(a: Campaign, b: Campaign) -> Bool {
  a.setup.players == b.setup.players
    and a.history == b.history
    and a.unconfirmed == b.unconfirmed
    and a.rewinds.size == b.rewinds.size
    and boards_look_alike(a.board, b.board)
    and outsides_agree(a.setup.definitions, b.setup.definitions)
    and shown_faces_agree(a.setup.definitions, b.setup.definitions, a.board)
}

spec fn boards_look_alike(a: Board, b: Board) -> Bool {
  identical(a.seen, b.seen)
    and identical(a.opened, b.opened)
    and (every card in a.seen {
      a.has(card) and b.has(card) and a.spot(card).pile == b.spot(card).pile
    })
    and every pile: Pile {
      if a.in_sight(pile) returns x and b.in_sight(pile) returns y { x == y }
    }
}

spec fn outsides_agree(a: Definitions, b: Definitions) -> Bool {
  a.title == b.title
    and a.decks.size == b.decks.size
    and (every i, deck in a.decks { deck.name == b.decks[i].name })
    and a.envelopes.size == b.envelopes.size
    and every i, x in a.envelopes {
      y = b.envelopes[i]
      x.name == y.name and x.label == y.label and x.is_locked == y.is_locked
    }
}

spec fn shown_faces_agree(a: Definitions, b: Definitions, board: Board) -> Bool {
  (every card in board.seen {
    a.cards.get(Int(card)) is some(x)
      and b.cards.get(Int(card)) is some(y)
      and x.name == y.name
      and x.title == y.title
      and x.deck == y.deck
      and x.face == y.face
      and names_agree(a, b, x.face)
  })
    and every envelope in board.opened {
      a.envelopes.get(Int(envelope)) is some(x)
        and b.envelopes.get(Int(envelope)) == x
        and names_agree(a, b, x.face)
    }
}

// A face's effects and options are printed with it, so the names of the cards that they mention are
// no secret.
spec fn names_agree(a: Definitions, b: Definitions, face: Face) -> Bool {
  (every effect in face.effects {
    if effect is :discard(card) | :destroy(card) { name_agrees(a, b, card) }
  })
    and every option in face.options {
      if option.needs is some(card) { name_agrees(a, b, card) }
    }
}

spec fn name_agrees(a: Definitions, b: Definitions, card: CardId) -> Bool {
  a.cards.get(Int(card)) is some(x) and b.cards.get(Int(card)) is some(y) and x.name == y.name
}
