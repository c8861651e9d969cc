// Proves that only a move can tell the players a secret.
part of session

// Two campaigns that look alike answer a line in the same words, unless it makes a move in both.
pub fn answers_agree(a: Campaign, b: Campaign, line: Str) -> Bool fails nothing {
  proved require look_alike(a, b)
  claim result

  proof readings_agree(a, b, line)
  proof refusals_agree(a, b)
  proof replies_agree(a, b)
  var left = copy a, right = copy b
  (x, y) = (carry_out(edit left, line), carry_out(edit right, line))
  prove x == y
  if x is some(reply) and reply is not :last_turn {
    prove reply.is_public(a)
    prove left.board.waiting == right.board.waiting
    if left.board.waiting.first() is some(choice) {
      proof screen.choice_lines_agree(a, b, choice)
    }

    prove if screen.reminder(left) returns p and screen.reminder(right) returns q { p == q }
    proof screen.turns_agree(a, b)

    return x == y and wording(left, reply) == wording(right, reply)
  }

  x == y
}

// This covers the welcome, the prompt and the words for a move too.
pub proof fn replies_agree(a: Campaign, b: Campaign) {
  require look_alike(a, b)
  claim every reply: Reply {
    if reply.is_public(a) and wording(a, reply) returns x and wording(b, reply) returns y { x == y }
  }

  screen.welcomes_agree(a, b)
  screen.turns_agree(a, b)
  screen.reminders_agree(a, b)
  if a.board.waiting.first() is some(choice) { secrecy.shown_faces_match(a, b, choice.source) }

  prove every view: View {
    if Reply.view(view).is_public(a)
        and screen.view(a, view) returns x
        and screen.view(b, view) returns y {
      x == y
    }
  } by {
    screen.views_agree(a, b, view)
  }
}

fn reading(campaign: Campaign, line: Str) -> (requests.Request?, Misreading?) {
  (requests.parse(campaign, line) catch reason { return (none, reason) }, none)
}

proof fn readings_agree(a: Campaign, b: Campaign, line: Str) {
  require look_alike(a, b)
  claim if reading(a, line) returns x and reading(b, line) returns y { x == y }

  // Without these steps, the proof takes a long search.
  (left, right) = (a.setup.definitions.decks, b.setup.definitions.decks)
  prove every word: Text {
    key = unicode.name_key(word)
    left.find_where(deck => unicode.name_key(deck.name) == key)
      == right.find_where(deck => unicode.name_key(deck.name) == key)
  }

  (ours, theirs) = (a.setup.definitions.envelopes, b.setup.definitions.envelopes)
  prove every word: Text {
    key = unicode.name_key(word)
    ours.find_where(envelope => unicode.name_key(envelope.name) == key)
      == theirs.find_where(envelope => unicode.name_key(envelope.name) == key)
  }

  seen_names_agree(a, b)
}

proof fn seen_names_agree(a: Campaign, b: Campaign) {
  require look_alike(a, b)
  claim every name: Text {
    if a.setup.definitions.find_card(a.board.seen.keys(), name) returns x
        and b.setup.definitions.find_card(b.board.seen.keys(), name) returns y {
      x == y
    }
  }

  prove every card in a.board.seen.keys() {
    a.setup.definitions.cards[card].name == b.setup.definitions.cards[card].name
  }
}

proof fn refusals_agree(a: Campaign, b: Campaign) {
  require look_alike(a, b)
  claim every move: moves.Move {
    if move.is_public(a.board)
        and refusals.refusal(a.setup.definitions, a.board, move) returns x
        and refusals.refusal(b.setup.definitions, b.board, move) returns y {
      x == y
    }
  }

  search_refusals_agree(a, b)
  if a.board.waiting.first() is some(choice) {
    secrecy.shown_faces_match(a, b, choice.source)
    prove every name: Text {
      if a.setup.definitions.face(choice.source).find_option(name) returns x
          and b.setup.definitions.face(choice.source).find_option(name) returns y {
        x == y
      }
    }
  }
}

proof fn search_refusals_agree(a: Campaign, b: Campaign) {
  require look_alike(a, b)
  claim every move: moves.Move {
    if move is :search(_, _, _)
        and refusals.refusal(a.setup.definitions, a.board, move) returns x
        and refusals.refusal(b.setup.definitions, b.board, move) returns y {
      x == y
    }
  }

  seen_names_agree(a, b)
  secrecy.unseen_cards_match(a, b)
}
