// Small campaigns for the tests of several modules.
import ./campaign { Campaign }
import ./definitions { CardId, DeckId }
import ./definitions_file
import ./setup { PlayerId, Setup }

pub const ann = PlayerId(0)
pub const bo = PlayerId(1)

// In each of the tests' files, these are the first deck and the first cards.
pub const deck = DeckId(0)
pub const a = CardId(0)
pub const b = CardId(1)
pub const c = CardId(2)

pub const three_cards = "deck d in order\ncard a: A\ncard b: B\ncard c: C"

pub fn setup_of(file: Str) -> Setup {
  Setup { definitions: definitions_file.parse("campaign T\n{file}"), players: ["Ann", "Bo"] }
}

pub fn campaign_of(file: Str) -> Campaign { Campaign.new(setup_of(file), [1]) }
