// The random campaigns and moves that all of the tests use. Most of the moves are allowed, so that
// a game goes deep.
import random { Rng }
import ./board { Board }
import ./definitions {
  Card, CardId, Deck, DeckId, Definitions, Effect, Envelope, EnvelopeId, Face, Option, Outcome,
  Sealed,
}
import ./moves { Move }
import ./setup { PlayerId, Setup }

// In a tiny game, moves and effects often meet the same card, and decks run out.
pub table Scale | decks: Int | envelopes: Int | cards: Int {
  tiny          | 2          | 2              | 6
  full          | 3          | 3              | 24
}

const max_options = 3

// No title or text is a part of another, so a test can look for one on the screen.
pub fn random_setup(edit rng: Rng, scale: Scale = :full) -> Setup {
  var definitions = Definitions { title: "T" }
  for i in 0..scale.decks {
    definitions.decks.push(Deck { name: "d{i}", starts_shuffled: rng.chance(0.7) })
  }

  for i in 0..scale.envelopes {
    face = random_face(edit rng, "Letter {i}.", scale)
    is_locked = rng.chance(0.5)
    definitions.envelopes.push(Envelope { name: "e{i}", label: "Label {i}.", is_locked, face })
  }

  for i in 0..scale.cards {
    face = random_face(edit rng, "Text {i}.", scale)
    var card = Card { name: "c{i}", title: "Title {i}!", deck: random_deck(edit rng, scale), face }
    if rng.chance(0.4) {
      envelope = random_envelope(edit rng, scale)
      card.sealed = Sealed { envelope, destination: if rng.chance(0.3) { :hand } else { :deck } }
    }

    definitions.cards.push(card)
  }

  Setup { definitions, players: ["Ann", "Bo"] }
}

pub fn random_face(edit rng: Rng, text: Str, scale: Scale = :full) -> Face {
  var face = Face { lines: [text], effects: random_effects(edit rng, scale) }
  if rng.chance(0.3) {
    count = rng.between(1, max_options)
    free = rng.below(count)
    var options = List<Option>()
    for i in 0..count {
      outcome = random_outcome(edit rng, "Outcome {i} of {text.lower_ascii()}", scale)
      var option = Option { name: "O{i}", label: "Offer {i}.", outcome }
      if i != free and rng.chance(0.5) { option.needs = CardId(rng.below(scale.cards)) }
      options.push(option)
    }

    face.options = options
  }

  face
}

pub fn random_outcome(edit rng: Rng, text: Str, scale: Scale = :full) -> Outcome {
  Outcome { lines: [text], effects: random_effects(edit rng, scale) }
}

fn random_effects(edit rng: Rng, scale: Scale) -> List<Effect> {
  var effects = List<Effect>()
  while rng.chance(0.45) { effects.push(random_effect(edit rng, scale)) }
  effects
}

fn random_effect(edit rng: Rng, scale: Scale) -> Effect {
  match rng.below(6) {
    0 => :draw(random_deck(edit rng, scale))
    1 => :open(random_envelope(edit rng, scale))
    2 => :discard(CardId(rng.below(scale.cards)))
    3 => :destroy(CardId(rng.below(scale.cards)))
    4 => :shuffle(random_deck(edit rng, scale))
    else => :reshuffle(random_deck(edit rng, scale))
  }
}

// Only a search names a card that hasn't been seen, or doesn't exist, as with typed moves.
pub fn random_move(edit rng: Rng, board: Board, scale: Scale = :full) -> Move {
  random_move_among(edit rng, board, board.seen.keys(), scale)
}

// Now and then this names a hidden card, which players can't type, but which a move has to refuse.
pub fn random_move_with_any_card(edit rng: Rng, board: Board, scale: Scale) -> Move {
  if rng.chance(0.7) { return random_move(edit rng, board, scale) }
  random_move_among(edit rng, board, List.filled_by(scale.cards, i => CardId(i)), scale)
}

fn random_move_among(edit rng: Rng, board: Board, cards: [CardId], scale: Scale) -> Move {
  if rng.chance(if board.waiting.is_empty() { 0.02 } else { 0.7 }) {
    return :choose("o{rng.below(max_options)}")
  }

  (player, deck) = (PlayerId(rng.below(2)), random_deck(edit rng, scale))
  card = rng.choice(cards) else return :draw(player, deck, 1)
  count = if rng.chance(0.7) { 1 } else { rng.between(2, 5) }
  match rng.below(19) {
    0..=2 => :draw(player, deck, count)
    3 | 4 => :peek(deck, count)
    5 | 6 => :discard(card)
    7 => :destroy(card)
    8 => :give(card, player)
    9 | 10 => :put_back(card, if rng.chance(0.5) { :top } else { :bottom })
    11 => if rng.chance(0.5) { :shuffle(deck) } else { :reshuffle(deck) }
    12 => :reshuffle(deck)
    13 => :search(player, deck, "c{Int(card)}")
    14 => :search(player, deck, "c{rng.below(scale.cards + 6)}")
    // These few names come up again and again. The last is no card's.
    15..=17 => :search(player, deck, "c{rng.between(scale.cards - 2, scale.cards)}")
    else => :open(player, random_envelope(edit rng, scale))
  }
}

// The line that a player would type for the move.
pub fn line_for(setup: Setup, move: Move) -> Text {
  definitions = setup.definitions
  match move {
    :draw(player, deck, count) => "draw {setup.players[player]} {setup.deck_name(deck)} {count}"
    :peek(deck, count) => "peek {setup.deck_name(deck)} {count}"
    :discard(card) => "discard {definitions.cards[card].name}"
    :destroy(card) => "destroy {definitions.cards[card].name}"
    :give(card, player) => "give {definitions.cards[card].name} {setup.players[player]}"
    :put_back(card, end) => "return {definitions.cards[card].name} {end.name}"
    :shuffle(deck) => "shuffle {setup.deck_name(deck)}"
    :reshuffle(deck) => "reshuffle {setup.deck_name(deck)}"
    :open(player, envelope) => "open {setup.players[player]} {setup.envelope_name(envelope)}"
    :choose(name) => "choose {name}"
    :search(player, deck, name) => "search {setup.players[player]} {setup.deck_name(deck)} {name}"
  }
}

pub fn random_deck(edit rng: Rng, scale: Scale = :full) -> DeckId { DeckId(rng.below(scale.decks)) }

fn random_envelope(edit rng: Rng, scale: Scale) -> EnvelopeId {
  EnvelopeId(rng.below(scale.envelopes))
}
