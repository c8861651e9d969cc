// Reads the publisher's file, whose format is in README.md.
import unicode
import ./definitions {
  Card, CardId, Deck, DeckId, Definitions, Destination, Effect, Envelope, EnvelopeId, Face, Option,
  Options, Sealed,
}
import ./names

pub data Mistake { line_number: Int, problem: Problem }

// No message quotes the file, since it may be a player who reads it.
pub table Problem  | message: LogLine {
  no_title         | "the file has to begin with: campaign TITLE"
  unprintable      | "the line has a control character"
  unknown_line     | "expected a deck, an envelope, a card, an option, > TEXT or then EFFECT"
  repeated_name    | "that name is already taken"
  reserved_name    | "a card can't be named this"
  invisible_name   | "the card's name has an invisible character"
  stray_card       | "a card has to follow a deck or an envelope"
  deck_card        | "in a deck, expected: card NAME: TITLE"
  envelope_card    | "in an envelope, expected: card NAME for DECK: TITLE, or into in place of for"
  stray_face       | "text and effects have to follow a card or an envelope"
  stray_option     | "an option has to follow a card or an envelope"
  no_free_option   | "one of its options has to need nothing"
  unknown_effect   | "expected draw, open, discard, destroy, shuffle or reshuffle, and a name"
  unknown_deck     | "there's no such deck"
  unknown_envelope | "there's no such envelope"
  unknown_card     | "there's no such card"
}

type Statement =
  | deck(Deck)
  | envelope(Envelope)
  | card(CardHeading)
  | option(name: Text, label: Text, needs: Text?)
  | text(Text)
  | effect(verb: Text, name: Text)

data CardHeading { name: Text, title: Text, bound_for: (Destination, Text)? = none }

pub fn parse(file: Str) -> Definitions fails Mistake {
  lines = check_and_drop_comments(file)
  (title_line_number, title_line) = lines.first()
    else fail Mistake { line_number: 1, problem: :no_title }
  title = at_line(title_line_number, () => parse_title(title_line))

  // The names come first, so that an effect can mention what's further down.
  var reader = Reader { definitions: Definitions { title, has_plain_names: true } }
  var statements = List<(Int, Statement)>()
  for (line_number, line) in lines[1..] {
    statement = at_line(line_number, () => parse_statement(line))
    at_line(line_number, () => reader.declare(statement))
    statements.push((line_number, statement))
  }

  var heading_line_number = title_line_number
  for (line_number, statement) in statements {
    if statement is :deck(_) | :envelope(_) | :card(_) {
      at_line(heading_line_number, () => reader.finish_face())
      heading_line_number = line_number
    }

    at_line(line_number, () => reader.define(statement))
  }

  at_line(heading_line_number, () => reader.finish_face())
  reader.definitions
}

// Returns the lines that aren't comments or blank, trimmed, each with its number.
fn check_and_drop_comments(file: Str) -> List<(Int, Str)> {
  var lines = List<(Int, Str)>()
  for index, untrimmed in file.trim_prefix("\u{feff}").lines() {
    line = unicode.trim(untrimmed)
    if line.starts_with("#") {
      at_line(index + 1, () => check_comment(untrimmed))
    } else if not line.is_empty() {
      lines.push((index + 1, line))
    }
  }

  lines
}

// A control character, such as a lone carriage return, could hide a line in the comment.
fn check_comment(line: Str) {
  check_printable(line[line.find_or_end('#')..].replace("\t", " "))
}

fn at_line<T>(line_number: Int, work: fn() -> T fails Problem) -> T {
  work() catch problem { fail Mistake { line_number, problem } }
}

fn check_printable(line: Str) {
  for char in line.chars {
    if char.is_unsafe_to_print() { fail Problem.unprintable }
  }
}

fn parse_title(line: Str) -> Text {
  check_printable(line)
  title = line.strip_prefix("campaign ") else fail Problem.no_title
  title.trim()
}

fn parse_statement(line: Str) -> Statement {
  check_printable(line)
  if line.strip_prefix(">") is some(text) { return :text(text.trim_prefix(" ")) }

  (heading, after_colon) = line.cut(':')
  words = unicode.words(heading)
  caption = after_colon?.trim() else return match words {
    ["deck", name] => :deck(Deck { name, starts_shuffled: true })
    ["deck", name, "in", "order"] => :deck(Deck { name, starts_shuffled: false })
    ["then", verb, name] => :effect(verb, name)
    ["then", ..] => fail Problem.unknown_effect
    else => fail Problem.unknown_line
  }

  match words {
    ["envelope", name] => :envelope(Envelope { name, label: caption, is_locked: false })
    ["locked", "envelope", name] => :envelope(Envelope { name, label: caption, is_locked: true })
    ["card", name] => :card(CardHeading { name, title: caption })
    ["card", name, "for", deck] =>
      :card(CardHeading { name, title: caption, bound_for: (:hand, deck) })
    ["card", name, "into", deck] =>
      :card(CardHeading { name, title: caption, bound_for: (:deck, deck) })
    ["option", name] => :option(name, caption, none)
    ["option", name, "needs", card] => :option(name, caption, card)
    else => fail Problem.unknown_line
  }
}

// The names of one kind of thing, numbered in the file's order.
type Names { numbers: Map<Text, Size> = Map() }

fn Names.add(edit self, name: Str) {
  key = unicode.name_key(name)
  if @numbers.has(key) { fail Problem.repeated_name }
  @numbers[key] = @numbers.size
}

fn Names.number(self, name: Str, if_missing: Problem) -> Size {
  @numbers.get(unicode.name_key(name)) else fail if_missing
}

type Section = deck(DeckId) | envelope(EnvelopeId)

type Reader {
  definitions: Definitions,
  decks: Names = Names {},
  envelopes: Names = Names {},
  cards: Names = Names {},
  section: Section? = none,    // The deck or envelope that's being read.
  card: CardId? = none,        // The card that's being read, in that section.
  options: List<Option> = [],  // Those read so far for that card, or for the envelope's letter.
  option_names: Names = Names {},
}

fn Reader.declare(edit self, statement: Statement) {
  match statement {
    :deck(deck) => @decks.add(deck.name)
    :envelope(envelope) => @envelopes.add(envelope.name)
    :card(heading) => {
      if names.card_flaw(heading.name) is some(flaw) { fail problem_for(flaw) }
      @cards.add(heading.name)
    }
    :option(_, _, _) | :text(_) | :effect(_, _) => {}
  }
}

// Only the first two can come up today, since a line with any other isn't read as a card's heading.
table problem_for(flaw: names.Flaw) -> Problem {
  :reserved                  => :reserved_name
  :invisible                 => :invisible_name
  :unprintable               => :unprintable
  :empty or :colon or :space => :unknown_line
}

fn Reader.define(edit self, statement: Statement) {
  match statement {
    :deck(deck) => {
      (@section, @card) = (:deck(@deck_named(deck.name)), none)
      @definitions.decks.push(deck)
    }
    :envelope(envelope) => {
      (@section, @card) = (:envelope(@envelope_named(envelope.name)), none)
      @definitions.envelopes.push(envelope)
    }
    :card(heading) => {
      @card = CardId(@definitions.cards.size)
      @definitions.cards.push(@new_card(heading))
    }
    :option(name, label, needs) => @add_option(name, label, needs)
    :text(text) => if edit @options.last() is some(option) {
      option.outcome.lines.push(text)
    } else {
      @change_face(face => face.lines.push(text))
    }
    :effect(verb, name) => {
      effect = @effect(verb, name)
      if edit @options.last() is some(option) {
        option.outcome.effects.push(effect)
      } else {
        @change_face(face => face.effects.push(effect))
      }
    }
  }
}

fn Reader.add_option(edit self, name: Str, label: Str, needs: Str?) {
  if @card is none and @section is not some(:envelope(_)) { fail Problem.stray_option }
  @option_names.add(name)
  var option = Option { name, label }
  if needs is some(card) { option.needs = @card_named(card) }
  @options.push(option)
}

// Gives the card or letter that has just ended its options.
fn Reader.finish_face(edit self) {
  if @options.is_empty() { return }
  options = Options.of(replace(edit @options, [])) else fail Problem.no_free_option
  @option_names = Names {}
  @change_face(face => { face.options = options })
}

fn Reader.new_card(self, heading: CardHeading) -> Card {
  CardHeading { name, title, bound_for } = heading
  match @section else fail Problem.stray_card {
    :deck(deck) => {
      if bound_for is not none { fail Problem.deck_card }
      Card { name, title, deck }
    }
    :envelope(envelope) => {
      (destination, deck) = bound_for else fail Problem.envelope_card
      Card { name, title, deck: @deck_named(deck), sealed: Sealed { envelope, destination } }
    }
  }
}

fn Reader.change_face(edit self, change: fn(edit Face)) {
  if @card is some(card) { return change(edit @definitions.cards[card].face) }
  some(:envelope(envelope)) = @section else fail Problem.stray_face
  change(edit @definitions.envelopes[envelope].face)
}

fn Reader.effect(self, verb: Str, name: Str) -> Effect {
  match verb {
    "draw" => :draw(@deck_named(name))
    "open" => :open(@envelope_named(name))
    "discard" => :discard(@card_named(name))
    "destroy" => :destroy(@card_named(name))
    "shuffle" => :shuffle(@deck_named(name))
    "reshuffle" => :reshuffle(@deck_named(name))
    else => fail Problem.unknown_effect
  }
}

fn Reader.deck_named(self, name: Str) -> DeckId { DeckId(@decks.number(name, :unknown_deck)) }

fn Reader.envelope_named(self, name: Str) -> EnvelopeId {
  EnvelopeId(@envelopes.number(name, :unknown_envelope))
}

fn Reader.card_named(self, name: Str) -> CardId {
  if names.is_this(name) { return @card else fail Problem.unknown_card }
  CardId(@cards.number(name, :unknown_card))
}
