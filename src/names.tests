const dishes: List<Text> = ["Soup", "Crêpe", "Straße", "soup"]

expect find(dishes, each("SOUP", "\u{a0}soup"), dish => dish) == 0
expect find(dishes, each("CRÊPE", "cre\u{302}pe"), dish => dish) == 1
expect find(dishes, "STRASSE", dish => dish) == 2
expect find(dishes, each("crepe", "sou", ""), dish => dish) is none

test card_flaw {
  "thistle"      => none
  "[odd]"        => none
  "[this]"       => none
  ""             => :empty
  "THIS"         => :reserved
  "this\u{a0}"   => :reserved
  "a\u{a0}b:"    => :colon
  "a\u{ad}\u{7}" => :unprintable
  "a\u{a0}b"     => :space
  "a\u{ad}b"     => :invisible
}

// The publisher's file and a search both ask card_flaw, so comparing them can't find a slip in it.
test "these are all the characters that a card's name can't have" {
  for code in 0..0x20000 {
    char = Char.of(u32(code)) else continue
    is_barred =
      code is 0x3a | 0xad | 0x200b | 0x2060 | 0xfeff or char.is_space() or char.is_unsafe_to_print()
    expect (card_flaw("a{char}b") is not none) == is_barred
  }
}

expect suit_players(["Ann", "Zoë"])
expect not suit_players(["Ann", each("ANN", "", "Bo Peep", "\u{1b}")])
