// The parts of a campaign that are fixed when it starts.
import bytes { Bytes }
import unicode
import ./definitions { CardId, DeckId, Definitions, EnvelopeId }

pub type PlayerId = index of Setup.players
pub PlayerId is Bytes

pub data Setup { definitions: Definitions, players: List<Text> }

pub fn Setup.deck_name(self, deck: DeckId) -> Str { @definitions.decks[deck].name }

pub fn Setup.envelope_name(self, envelope: EnvelopeId) -> Str {
  @definitions.envelopes[envelope].name
}

// The card's title, and the name that players type for it.
pub fn Setup.card_label(self, id: CardId) -> Text {
  card = @definitions.cards[id]
  "{card.title} [{card.name}]"
}

// A move names its player by one word, in any case.
pub fn are_good_names(players: [Text]) -> Bool {
  Set.of(players.map(name => unicode.name_key(name))).size == players.size
    and players.all(name => is_word(name))
}

fn is_word(name: Str) -> Bool {
  not name.is_empty() and not name.chars.any(char => char.is_space() or char.is_unsafe_to_print())
}

expect are_good_names(["Ann", "Zoë"])
expect not are_good_names(["Ann", each("ANN", "", "Bo Peep", "\u{1b}")])
