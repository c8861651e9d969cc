// The parts of a campaign that are fixed when it starts.
import ./definitions { Definitions }

pub type PlayerId = index of Setup.players

pub data Setup { definitions: Definitions, players: List<Text> }
