// What the publisher printed: the decks, envelopes and cards of a campaign. It never changes.
import bytes { Bytes }
import unicode
import ./names

pub type CardId = index of Definitions.cards
pub type DeckId = index of Definitions.decks
pub type EnvelopeId = index of Definitions.envelopes

// A save has a digest, so the ids in one are those that were checked when it was written.
pub CardId is Bytes
pub DeckId is Bytes
pub EnvelopeId is Bytes

pub data Definitions {
  title: Text,
  decks: List<Deck> = [],
  envelopes: List<Envelope> = [],
  cards: List<Card> = [],
  // No card's name has a space or an invisible character. Earlier builds let those through.
  has_plain_names: Bool = false,
}

pub data Deck { name: Text, starts_shuffled: Bool }

// What's printed on a card or a letter. The effects happen, and any options leave a choice, when
// the card is drawn or the envelope is opened.
pub data Face { lines: List<Text> = [], effects: List<Effect> = [], options: Options = [] }

// One of them needs nothing, and no other has its name, so a choice can always be answered.
pub type Options = List<Option> where it.is_empty() or (has_free_option(it) and names_differ(it))

pub data Option {
  name: Text,
  label: Text,
  needs: CardId? = none,          // Some player has to hold this card.
  outcome: Outcome = Outcome {},  // This stays hidden until the option is chosen.
}

pub data Outcome { lines: List<Text> = [], effects: List<Effect> = [] }

// What a face is printed on.
pub type Source = card(CardId) | letter(EnvelopeId)

pub data OptionId { source: Source, number: Size }

pub fn Definitions.option(self, id: OptionId) -> read Option { @face(id.source).options[id.number] }

pub fn Face.find_option(self, name: Str) -> Size? {
  claim result
    == @options.find_where(option => unicode.name_key(option.name) == unicode.name_key(name))

  names.find(@options, name, option => option.name)
}

pub fn Definitions.face(self, source: Source) -> read Face {
  match source {
    :card(card) => @cards[card].face
    :letter(envelope) => @envelopes[envelope].face
  }
}

pub spec fn Definitions.has_options(self, source: Source) -> Bool {
  match source {
    :card(card) => @cards.get(Int(card)) is some(printed) and not printed.face.options.is_empty()
    :letter(envelope) =>
      @envelopes.get(Int(envelope)) is some(printed) and not printed.face.options.is_empty()
  }
}

fn has_free_option(options: [Option]) -> Bool { options.any(option => option.needs is none) }

fn names_differ(options: [Option]) -> Bool {
  Set.of(options.map(option => unicode.name_key(option.name))).size == options.size
}

pub data Envelope {
  name: Text,
  label: Text,      // This is on the outside, so it's no secret.
  is_locked: Bool,  // Only an effect can open it.
  face: Face = Face {},
}

pub data Card {
  name: Text,
  title: Text,
  deck: DeckId,  // It's only ever in this deck, and in this deck's discard pile.
  sealed: Sealed? = none,
  face: Face = Face {},
}

// A card could have this name. That goes by the file's rules, since the cards are a secret.
pub fn Definitions.allows_name(self, name: Str) -> Bool {
  flaw = names.card_flaw(name) else return true
  flaw.was_once_allowed and not @has_plain_names
}

pub fn Definitions.find_card(self, among: [CardId], name: Str) -> CardId? {
  among[try names.find(among, name, card => @cards[card].name)]
}

// The envelope that a card starts in, and where the card goes when that's opened.
pub data Sealed { envelope: EnvelopeId, destination: Destination }
pub type Destination = hand | deck

pub type Effect =
  | draw(DeckId)
  | open(EnvelopeId)
  | discard(CardId)
  | destroy(CardId)
  | shuffle(DeckId)
  | reshuffle(DeckId)  // Shuffles the deck's discard pile back in.
