// Reads the lines that players type.
import unicode
import ./board { End }
import ./campaign { Campaign }
import ./definitions { CardId, DeckId, EnvelopeId }
import ./moves { Count, Move }
import ./names
import ./setup { PlayerId }

pub table Verb | word: Str   | operands: Str         | purpose: Str {
  draw         | "draw"      | "PLAYER DECK [COUNT]" | "draw cards into a hand"
  peek         | "peek"      | "DECK [COUNT]"        | "look at the top of a deck"
  search       | "search"    | "PLAYER DECK CARD"    | "take a named card from a deck"
  discard      | "discard"   | "CARD"                | "put a card on its deck's discard pile"
  give         | "give"      | "CARD PLAYER"         | "move a card to a hand"
  put_back     | "return"    | "CARD top|bottom"     | "put a card back in its deck"
  destroy      | "destroy"   | "CARD"                | "take a card out of play forever"
  shuffle      | "shuffle"   | "DECK"                | "shuffle a deck"
  reshuffle    | "reshuffle" | "DECK"                | "shuffle its discard pile back in"
  open         | "open"      | "PLAYER ENVELOPE"     | "open a sealed envelope"
  choose       | "choose"    | "OPTION"              | "answer the oldest choice that's waiting"
  undo         | "undo"      | ""                    | "take back a move that revealed nothing"
  confirm      | "ok"        | ""                    | "say that everyone has read what was revealed"
  overview     | "table"     | ""                    | "show where the cards are"
  card         | "card"      | "CARD"                | "read a card that you've seen"
  envelope     | "envelope"  | "ENVELOPE"            | "read an envelope again"
  seen         | "seen"      | ""                    | "list the cards that you've seen"
  history      | "history"   | ""                    | "list the moves so far"
  help         | "help"      | ""                    | "show this list"
  quit         | "quit"      | ""                    | "stop for the evening"
}

pub type Request = move(Move) | undo | confirm | look(View) | quit
pub type View = overview | card(CardId) | envelope(EnvelopeId) | seen | history | help

pub type Misreading =
  | unknown_verb
  | usage(Verb)
  | bad_count
  | unknown_player
  | unknown_deck
  | unknown_envelope
  | unseen_card  // This also stands for a card that doesn't exist, so that guessing tells nothing.

pub fn parse(campaign: Campaign, line: Str) -> Request fails Misreading {
  // Nothing else that players type stops a reveal from being repeated.
  claim if succeeds and result is :confirm {
    unicode.trim(line).words().list() is [word] and unicode.fold_full(word) == "ok"
  }

  // Players can only name a card that they've seen. A search keeps the name as a word.
  claim if succeeds and result is :look(:card(card)) { campaign.board.seen.has(card) }
  claim if succeeds and result is :move(move) { move.is_public(campaign.board) }

  // Only ASCII spaces end a word, since a name in an earlier build's campaign may have any other.
  words = unicode.trim(line).words().list()
  verb = find_verb(words.first() else fail Misreading.unknown_verb)
  match (verb, words[1..]) {
    (:draw, [player, deck]) =>
      :move(:draw(find_player(campaign, player), find_deck(campaign, deck), 1))
    (:draw, [player, deck, count]) =>
      :move(:draw(find_player(campaign, player), find_deck(campaign, deck), parse_count(count)))
    (:peek, [deck]) => :move(:peek(find_deck(campaign, deck), 1))
    (:peek, [deck, count]) => :move(:peek(find_deck(campaign, deck), parse_count(count)))
    (:search, [player, deck, card]) => {
      // A miss prints this name, so it isn't folded, which would respell ß as ss.
      name = unicode.lower(names.without_brackets(card))
      :move(:search(find_player(campaign, player), find_deck(campaign, deck), name))
    }
    (:discard, [card]) => :move(:discard(find_card(campaign, card)))
    (:give, [card, player]) =>
      :move(:give(find_card(campaign, card), find_player(campaign, player)))
    (:put_back, [card, word]) => {
      end = End.from_name(unicode.fold_full(word)) else fail Misreading.usage(verb)
      :move(:put_back(find_card(campaign, card), end))
    }
    (:destroy, [card]) => :move(:destroy(find_card(campaign, card)))
    (:shuffle, [deck]) => :move(:shuffle(find_deck(campaign, deck)))
    (:reshuffle, [deck]) => :move(:reshuffle(find_deck(campaign, deck)))
    (:open, [player, envelope]) =>
      :move(:open(find_player(campaign, player), find_envelope(campaign, envelope)))
    (:choose, [option]) => :move(:choose(unicode.name_key(option)))
    (:undo, []) => :undo
    (:confirm, []) => :confirm
    (:overview, []) => :look(:overview)
    (:card, [card]) => :look(:card(find_card(campaign, card)))
    (:envelope, [envelope]) => :look(:envelope(find_envelope(campaign, envelope)))
    (:seen, []) => :look(:seen)
    (:history, []) => :look(:history)
    (:help, []) => :look(:help)
    (:quit, []) => :quit
    else => fail Misreading.usage(verb)
  }
}

fn find_verb(word: Str) -> Verb {
  folded = unicode.fold_full(word)
  Verb.all.first_where(verb => verb.word == folded) else fail Misreading.unknown_verb
}

fn parse_count(word: Str) -> Count {
  number = word.parse_digits(10) else fail Misreading.bad_count
  Count.of(number) else fail Misreading.bad_count
}

fn find_player(campaign: Campaign, word: Str) -> PlayerId {
  players = campaign.setup.players
  PlayerId(names.find(players, word, name => name) else fail Misreading.unknown_player)
}

fn find_deck(campaign: Campaign, word: Str) -> DeckId {
  decks = campaign.setup.definitions.decks
  DeckId(names.find(decks, word, deck => deck.name) else fail Misreading.unknown_deck)
}

fn find_envelope(campaign: Campaign, word: Str) -> EnvelopeId {
  envelopes = campaign.setup.definitions.envelopes
  number = names.find(envelopes, word, envelope => envelope.name)
  EnvelopeId(number else fail Misreading.unknown_envelope)
}

fn find_card(campaign: Campaign, word: Str) -> CardId {
  claim if succeeds { campaign.board.seen.has(result) }

  seen = campaign.board.seen.keys()
  campaign.setup.definitions.find_card(seen, names.without_brackets(word))
    else fail Misreading.unseen_card
}
