// The parts of a campaign that are fixed when it starts.
import bytes { Bytes }
import ./definitions { CardId, DeckId, Definitions, EnvelopeId }

pub type PlayerId = index of Setup.players
pub PlayerId is Bytes

pub data Setup { definitions: Definitions, players: List<Text> }

pub fn Setup.deck_name(self, deck: DeckId) -> Str { @definitions.decks[deck].name }

pub fn Setup.envelope_name(self, envelope: EnvelopeId) -> Str {
  @definitions.envelopes[envelope].name
}

// The card's title, and the name that players type for it.
pub fn Setup.card_label(self, id: CardId) -> Text {
  card = @definitions.cards[id]
  "{card.title} [{card.name}]"
}
