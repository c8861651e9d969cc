import ./definitions { Outcome }

const sample: [u8] = embed "../campaigns/lighthouse.txt"

test "decks, envelopes and cards are read, and a name may be used before it's defined" {
  file = """
    # A comment
    campaign A Test: Part 1

    locked envelope A: Wait: not yet
      > Dear players,
      then reshuffle Events
    card flare for events: Flare
    card bell into events: Bell
    deck events in order
    card gull: A Gull
      >   It watches.
      then open a
      then destroy this
    """
  (events, a) = (DeckId(0), EnvelopeId(0))
  read = parse(file)
  expect read.title == "A Test: Part 1"
  expect read.decks == [Deck { name: "events", starts_shuffled: false }]
  letter = Face { lines: ["Dear players,"], effects: [:reshuffle(events)] }
  expect read.envelopes
    == [Envelope { name: "A", label: "Wait: not yet", is_locked: true, face: letter }]
  expect read.cards[0].sealed == Sealed { envelope: a, destination: :hand }
  expect read.cards[1].sealed == Sealed { envelope: a, destination: :deck }
  face = Face { lines: ["  It watches."], effects: [:open(a), :destroy(CardId(2))] }
  expect read.cards[2] == Card { name: "gull", title: "A Gull", deck: events, face }
}

expect parse("\u{feff}campaign T\r\ndeck d\r\n").decks.size == 1
expect parse("") fails Mistake { line_number: 1, problem: :no_title }
expect parse("\ndeck d") fails Mistake { line_number: 2, problem: :no_title }
expect parse("campaign \u{1b}[2J") fails Mistake { line_number: 1, problem: :unprintable }

test "text never joins the last card of the section before" {
  file = "campaign T\ndeck d\ncard a: A\n"
  expect parse("{file}deck e\n> Secret") fails Mistake { line_number: 5, problem: :stray_face }
  read = parse("{file}envelope e: E\n> Secret")
  expect read.cards[0].face == Face {} and read.envelopes[0].face.lines == ["Secret"]
}

// Word processors put these in, and players can't tell them from the space that they type.
test "any kind of space ends a name, or indents a line" {
  space = each("\u{a0}", "\u{2009}", "\u{202f}", "\u{3000}")
  expect parse("campaign T\ndeck story{space}in{space}order").decks
    == [Deck { name: "story", starts_shuffled: false }]
  for name in ["big{space}wave", "{space}"] {
    expect parse("campaign T\ndeck d\ncard {name}: Wave") fails Mistake {
      line_number: 3,
      problem: :unknown_line,
    }
  }

  expect parse("campaign T\ndeck d\ncard a{space}: A\n{space}> Text\n{space}")
    == parse("campaign T\ndeck d\ncard a: A\n> Text")
}

test "all but a card's name may have an invisible character" {
  word = "a{each("\u{ad}", "\u{200b}", "\u{2060}", "\u{feff}")}b"
  read = parse("""
    campaign {word}
    deck {word}
    envelope {word}: {word}
    card c into {word}: {word}
      > {word}
      option {word}: {word}
    """)
  expect read.cards[0].title == word and read.cards[0].face.lines == [word]
}

test "a mistake is reported with its line" {
  (lines, problem): (Str, Problem) = each(
    ("deck d\ncard a: \u{1b}[2J", :unprintable),
    ("deck d\ncard a", :unknown_line),
    ("deck d\ncard a b: A", :unknown_line),
    ("envelope e: E\nthen draw", :unknown_effect),
    ("deck d\ndeck D", :repeated_name),
    ("deck d\ncard This: A", :reserved_name),
    ("\ncard a: A", :stray_card),
    ("deck d\ncard a for d: A", :deck_card),
    ("envelope e: E\ncard a: A", :envelope_card),
    ("deck d\n> text", :stray_face),
    ("envelope e: E\nthen burn e", :unknown_effect),
    ("envelope e: E\nthen draw d", :unknown_deck),
    ("envelope e: E\nthen open f", :unknown_envelope),
    ("envelope e: E\nthen destroy this", :unknown_card),
    ("\noption a: A", :stray_option),
    ("deck d\noption a: A", :stray_option),
    ("envelope e: E\noption a", :unknown_line),
    ("envelope e: E\noption a b: A", :unknown_line),
    ("envelope e: E\noption a needs: A", :unknown_line),
    ("envelope e: E\noption a needs coin: A", :unknown_card),
    ("envelope e: E\noption a needs this: A", :unknown_card),
  )
  expect parse("campaign T\n{lines}") fails Mistake { line_number: 3, problem }
}

test "an option's outcome runs to the next option or heading" {
  read = parse("""
    campaign T
    envelope note: N
      > Friend or foe?
      option pay needs KEY: Say: friend.
        then open note
      option foe:
    card key for d: Key
      then discard this
      option pay needs this: Turn it.
        > It snaps.
        then destroy this
        > Oh dear.
      option this: Leave it.
    envelope other: O
      > Hello.
    deck d
    """)
  key = CardId(0)
  opens = Outcome { effects: [:open(EnvelopeId(0))] }
  pay = Option { name: "pay", label: "Say: friend.", needs: key, outcome: opens }
  expect read.envelopes[0].face
    == Face { lines: ["Friend or foe?"], options: [pay, Option { name: "foe", label: "" }] }
  snaps = Outcome { lines: ["It snaps.", "Oh dear."], effects: [:destroy(key)] }
  turn = Option { name: "pay", label: "Turn it.", needs: key, outcome: snaps }
  leave = Option { name: "this", label: "Leave it." }
  expect read.cards[0].face == Face { effects: [:discard(key)], options: [turn, leave] }
  expect read.envelopes[1].face == Face { lines: ["Hello."] }
}

test "an option doesn't join the last card of the deck before, or repeat a name" {
  file = "campaign T\ndeck d\ncard a: A\noption wait: W\n"
  expect parse("{file}deck e\noption go: G") fails Mistake {
    line_number: 6,
    problem: :stray_option,
  }

  expect parse("{file}option WAIT: W") fails Mistake { line_number: 5, problem: :repeated_name }
}

test "a card or a letter whose options all need something is refused at its heading" {
  heading = each("card b: B", "envelope e: E")
  next = each("", "card c for d: C", "envelope f: F", "deck g")
  options = "> Text\noption x needs a: X\noption y needs a: Y"
  expect parse(
    "campaign T\ndeck d\ncard a: A\noption z: Z\n{heading}\n{options}\n{next}"
  ) fails Mistake { line_number: 5, problem: :no_free_option }
}

// An editor may show any of these as the end of a line.
test "however a line ends, the file is read as it looks, or refused at that line" {
  ending = each("\r\n", "\r", "\u{b}", "\u{c}", "\u{1e}", "\u{85}", "\u{2028}", "\u{2029}")
  file = sample.utf8_lossy()
  (lines, expected) = (file.lines(), parse(file))
  for line_number in 1..lines.size {
    changed = lines[..line_number].join("\n") + ending + lines[line_number..].join("\n")
    read = parse(changed) catch mistake {
      expect ending != "\r\n" and mistake == Mistake { line_number, problem: :unprintable }
      continue
    }

    expect read == expected
  }
}

test "a comment may have a tab, but no other control character" {
  (char, rest) = (Char(u8(each(0..256))), each("", "more"))
  file = "campaign T\n\t# a note{char}{rest}\r\n"
  if char is '\t' | ' '..='~' | '\u{a0}'..='\u{ff}' {
    expect parse(file) == parse("campaign T")
  } else if char != '\n' {
    expect parse(file) fails Mistake { line_number: 2, problem: :unprintable }
  }
}

test "a damaged file is read or refused, and never panics" (position: u16, new_byte: u8?) {
  var file = copy sample
  at = Int(position) % file.size
  if new_byte is some(byte) { file[at] = byte } else { file.truncate(at) }
  _ = parse(file.utf8_lossy()) catch _ { return }
}
