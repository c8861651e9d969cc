import cli
import error
import io
import system
import ./definitions { Definitions }
import ./definitions_file

// A companion for campaign board games, which saves each secret before it shows it.
type Command =
  | check(definitions: cli.File)  // look for mistakes in a publisher's file

Command is cli.Cli

fn main() -> u8 {
  command = cli.read<Command>("campaign") catch e { return cli.report(e) }
  run(command) catch e {
    return io.report(1, "campaign: {system.unquoted_line("{e}")}")
  }

  0
}

fn run(command: Command) {
  match command {
    :check(file) => check(file.path())
  }
}

fn check(file: Path) {
  definitions = read_definitions(file)
  decks = definitions.decks.size.with_noun("deck", "decks")
  envelopes = definitions.envelopes.size.with_noun("envelope", "envelopes")
  cards = definitions.cards.size.with_noun("card", "cards")
  io.write_stdout("{definitions.title} has {decks}, {envelopes} and {cards}.\n")
}

fn read_definitions(file: Path) -> Definitions {
  definitions_file.parse(io.read_text(file)) catch definitions_file.Mistake(mistake) {
    fail error.other("line {mistake.line_number}: {mistake.problem.message}")
  }
}
