// The rules for names: when two are the same, and what a card or a player may be called.
import unicode

// Returns the position of the first item that has this name. Two names are the same if they have
// the same name_key, which ignores case, spaces at either end and how an accent was typed.
pub fn find<T>(items: [T], name: Str, name_of: fn(T) -> Str) -> Size? {
  wanted = unicode.name_key(name)
  items.find_where(item => unicode.name_key(name_of(item)) == wanted)
}

// A card's name is printed in brackets, so players may type it that way. A pasted word can have a
// no-break space outside them, where it would hide a bracket, or inside, where it would be a flaw.
pub fn without_brackets(word: Str) -> Str {
  bracketed = unicode.trim(word)
  unicode.trim(bracketed.strip_prefix("[")?.strip_suffix("]") else bracketed)
}

// In the publisher's file, this word stands for the card that's being described.
pub fn is_this(name: Str) -> Bool { unicode.name_key(name) == "this" }

// Why a card can't have a name.
pub table Flaw | was_once_allowed: Bool {
  empty        | false
  reserved     | false
  colon        | false
  unprintable  | false
  space        | true
  invisible    | true
}

// A flaw that earlier builds allowed is only returned if there's none that they didn't.
pub fn card_flaw(name: Str) -> Flaw? {
  if name.is_empty() { return :empty }
  if is_this(name) { return :reserved }
  var flaw: Flaw? = none
  for char in name.chars {
    if char == ':' { return :colon }
    if char.is_unsafe_to_print() { return :unprintable }
    if char.is_space() { flaw = :space }
    if is_invisible(char) { flaw = :invisible }
  }

  flaw
}

// Word processors leave these in words, where players can neither see nor type them.
fn is_invisible(char: Char) -> Bool { char is '\u{ad}' | '\u{200b}' | '\u{2060}' | '\u{feff}' }

// A move names its player by one word, in any case.
pub fn suit_players(names: [Text]) -> Bool {
  Set.of(names.map(name => unicode.name_key(name))).size == names.size
    and names.all(name => is_word(name))
}

fn is_word(name: Str) -> Bool {
  not name.is_empty() and not name.chars.any(char => char.is_space() or char.is_unsafe_to_print())
}
