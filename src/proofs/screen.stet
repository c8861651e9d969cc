// Proves that two campaigns which look alike are worded alike, so that no word depends on a secret.
part of screen

pub proof fn views_agree(a: Campaign, b: Campaign, which: View) {
  require look_alike(a, b)
  require if which is :card(card) { a.board.seen.has(card) }
  claim if view(a, which) returns x and view(b, which) returns y { x == y }

  overviews_agree(a, b)
  histories_agree(a, b)
  seen_lists_agree(a, b)
  reminders_agree(a, b)
  if which is :card(card) { rereadings_agree(a, b, :card(card)) }
  if which is :envelope(envelope) and a.board.opened.has(envelope) {
    rereadings_agree(a, b, :letter(envelope))
  }
}

pub proof fn welcomes_agree(a: Campaign, b: Campaign) {
  require look_alike(a, b)
  claim if welcome(a) returns x and welcome(b) returns y { x == y }

  turns_agree(a, b)
  events_agree(a, b)
  reminders_agree(a, b)
  prove if repeats(a) returns x and repeats(b) returns y { x == y }
}

pub proof fn reminders_agree(a: Campaign, b: Campaign) {
  require look_alike(a, b)
  claim if reminder(a) returns x and reminder(b) returns y { x == y }

  if a.board.waiting.first() is some(choice) { choice_lines_agree(a, b, choice) }
}

pub proof fn choice_lines_agree(a: Campaign, b: Campaign, choice: Choice) {
  require look_alike(a, b), is_shown(choice.source, a.board.seen, a.board.opened)
  claim if choice_line(a.setup, choice) returns x and choice_line(b.setup, choice) returns y {
    x == y
  }

  shown_faces_match(a, b, choice.source)
}

pub proof fn turns_agree(a: Campaign, b: Campaign) {
  require look_alike(a, b)
  claim every turn: Turn {
    if turn.is_public(a.board)
        and in_full(a.setup, turn) returns x
        and in_full(b.setup, turn) returns y {
      x == y
    }
  }

  claim every turn: Turn {
    every heading: Text {
      if turn.is_public(a.board)
          and in_brief(a.setup, turn, heading) returns x
          and in_brief(b.setup, turn, heading) returns y {
        x == y
      }
    }
  }

  events_agree(a, b)
}

proof fn events_agree(a: Campaign, b: Campaign) {
  require look_alike(a, b)
  claim every event: Event {
    if event.is_public(a.board)
        and sentence(a.setup, event) returns x
        and sentence(b.setup, event) returns y {
      x == y
    }
  }

  claim every event: Event {
    if event.is_public(a.board)
        and face_shown(a.setup, event) returns x
        and face_shown(b.setup, event) returns y {
      x == y
    }
  }

  prove every source: Source {
    if is_shown(source, a.board.seen, a.board.opened)
        and face_text(a.setup, source) returns x
        and face_text(b.setup, source) returns y {
      x == y
    }
  } by {
    if is_shown(source, a.board.seen, a.board.opened) { face_texts_agree(a, b, source) }
  }

  prove every option: OptionId {
    if a.board.chosen.has(option)
        and outcome_text(a.setup, option, "  | ") returns x
        and outcome_text(b.setup, option, "  | ") returns y {
      x == y
    }
  } by {
    if a.board.chosen.has(option) { outcomes_agree(a, b, option, "  | ") }
  }
}

proof fn face_texts_agree(a: Campaign, b: Campaign, source: Source) {
  require look_alike(a, b), is_shown(source, a.board.seen, a.board.opened)
  claim if face_opening(a.setup, source) returns x and face_opening(b.setup, source) returns y {
    x == y
  }

  claim if face_text(a.setup, source) returns x and face_text(b.setup, source) returns y { x == y }

  shown_faces_match(a, b, source)
}

proof fn outcomes_agree(a: Campaign, b: Campaign, option: OptionId, margin: Str) {
  require look_alike(a, b), a.board.chosen.has(option)
  claim if outcome_text(a.setup, option, margin) returns x
      and outcome_text(b.setup, option, margin) returns y {
    x == y
  }
}

proof fn rereadings_agree(a: Campaign, b: Campaign, source: Source) {
  require look_alike(a, b), is_shown(source, a.board.seen, a.board.opened)
  claim if reread(a, source) returns x and reread(b, source) returns y { x == y }

  shown_faces_match(a, b, source)
  face_texts_agree(a, b, source)
  prove every option: OptionId {
    if option.source == source
        and option_entry(a, option) returns x
        and option_entry(b, option) returns y {
      x == y
    }
  } by {
    if a.board.chosen.has(option) { outcomes_agree(a, b, option, "  |   ") }
  }
}

proof fn histories_agree(a: Campaign, b: Campaign) {
  require look_alike(a, b)
  claim if history(a) returns x and history(b) returns y { x == y }

  turns_agree(a, b)
  prove every i in 0..a.history.size {
    if history_entry(a, i) returns x and history_entry(b, i) returns y { x == y }
  }
}

proof fn seen_lists_agree(a: Campaign, b: Campaign) {
  require look_alike(a, b)
  claim if seen(a) returns x and seen(b) returns y { x == y }
}

proof fn overviews_agree(a: Campaign, b: Campaign) {
  require look_alike(a, b)
  claim if overview(a) returns x and overview(b) returns y { x == y }

  prove every pile: Pile {
    if contents(a, pile) returns x and contents(b, pile) returns y { x == y }
  }

  prove every deck: DeckId {
    if deck_lines(a, deck) returns x and deck_lines(b, deck) returns y { x == y }
  }
}
