import cli
import error
import io
import system
import ./campaign { Campaign }
import ./definitions { Definitions }
import ./definitions_file
import ./names
import ./saves
import ./session
import ./setup { Setup }

// A companion for campaign board games, which saves each secret before it shows it.
type Command =
  | check(definitions: cli.File)  // look for mistakes in a publisher's file
  | new(definitions: cli.File, folder: cli.File, players: Players)  // start a campaign in a folder
  | play(folder: cli.File)  // play on, with moves from standard input

type Players = List<Text> where it.size > 0, "name at least one player"

Command is cli.Cli

fn main() -> u8 {
  // Files only change by a save, so no command can remove a campaign.
  claim never uses files except [
    files.read,
    io.Folder.open_or_create,
    io.Folder.open_to_edit,
    io.Folder.lock,
    io.Folder.sync,
    saves.SaveFolder.save,
  ]

  command = cli.read<Command>("campaign") catch e { return cli.report(e) }
  run(command) catch e {
    return io.report(1, "campaign: {system.unquoted_line("{e}")}")
  }

  0
}

fn run(command: Command) {
  // In play, only the sitting prints, so its claims cover all of the output.
  claim never uses Stdout except [check, start, session.run]
  claim never uses Log except [start, io.Folder.lock]

  match command {
    :check(file) => check(file.path())
    :new(file, folder, players) => start(file.path(), folder.path(), players)
    :play(folder) => session.run(saves.open(folder.path()))
  }
}

fn check(file: Path) {
  definitions = read_definitions(file)
  decks = definitions.decks.size.with_noun("deck", "decks")
  envelopes = definitions.envelopes.size.with_noun("envelope", "envelopes")
  cards = definitions.cards.size.with_noun("card", "cards")
  io.write_stdout("{definitions.title} has {decks}, {envelopes} and {cards}.\n")
}

fn start(file: Path, folder: Path, players: [Text]) {
  // Each campaign is shuffled from random bytes of its own, so no other can tell what it will draw.
  claim before saves.create(_, campaign) {
    last Random.bytes(32) returned secret and campaign.board.is_shuffled_from(secret)
  }

  // Nothing about the shuffles is printed.
  claim never uses Log except [saves.create]
  claim if succeeds {
    last read_definitions(_) returned definitions
      and io.printed() == "{definitions.title} is shuffled and ready to play.\n".bytes
  }

  if not names.suit_players(players) {
    fail error.other("each player needs a one-word name of their own")
  }

  definitions = read_definitions(file)
  campaign = Campaign.new(Setup { definitions, players: copy players }, Random.bytes(32))
  saves.create(folder, campaign)
  io.write_stdout("{campaign.setup.definitions.title} is shuffled and ready to play.\n")
}

fn read_definitions(file: Path) -> Definitions {
  definitions_file.parse(io.read_text(file)) catch definitions_file.Mistake(mistake) {
    fail error.other("line {mistake.line_number}: {mistake.problem.message}")
  }
}
