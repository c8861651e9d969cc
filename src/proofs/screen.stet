// Proves that two campaigns which look alike are worded alike, so that no word depends on a secret.
part of screen

pub proof fn views_agree(a: Campaign, b: Campaign, which: View) {
  require look_alike(a, b)
  require if which is :card(card) { a.board.seen.has(card) }
  claim if view(a, which) returns x and view(b, which) returns y { x == y }

  overviews_agree(a, b)
  histories_agree(a, b)
  seen_lists_agree(a, b)
}

pub proof fn welcomes_agree(a: Campaign, b: Campaign) {
  require look_alike(a, b)
  claim if welcome(a) returns x and welcome(b) returns y { x == y }

  turns_agree(a, b)
}

pub proof fn turns_agree(a: Campaign, b: Campaign) {
  require look_alike(a, b)
  claim every turn: Turn {
    if turn.is_public(a.board)
        and in_full(a.setup, turn) returns x
        and in_full(b.setup, turn) returns y {
      x == y
    }
  }

  claim every turn: Turn {
    every heading: Text {
      if turn.is_public(a.board)
          and in_brief(a.setup, turn, heading) returns x
          and in_brief(b.setup, turn, heading) returns y {
        x == y
      }
    }
  }

  events_agree(a, b)
}

proof fn events_agree(a: Campaign, b: Campaign) {
  require look_alike(a, b)
  claim every event: Event {
    if event.is_public(a.board)
        and sentence(a.setup, event) returns x
        and sentence(b.setup, event) returns y {
      x == y
    }
  }

  claim every event: Event {
    if event.is_public(a.board)
        and face_shown(a.setup, event) returns x
        and face_shown(b.setup, event) returns y {
      x == y
    }
  }
}

proof fn histories_agree(a: Campaign, b: Campaign) {
  require look_alike(a, b)
  claim if history(a) returns x and history(b) returns y { x == y }

  turns_agree(a, b)
  prove every i in 0..a.history.size {
    if history_entry(a, i) returns x and history_entry(b, i) returns y { x == y }
  }
}

proof fn seen_lists_agree(a: Campaign, b: Campaign) {
  require look_alike(a, b)
  claim if seen(a) returns x and seen(b) returns y { x == y }
}

proof fn overviews_agree(a: Campaign, b: Campaign) {
  require look_alike(a, b)
  claim if overview(a) returns x and overview(b) returns y { x == y }

  prove every pile: Pile {
    if contents(a, pile) returns x and contents(b, pile) returns y { x == y }
  }

  prove every deck: DeckId {
    if deck_lines(a, deck) returns x and deck_lines(b, deck) returns y { x == y }
  }
}
