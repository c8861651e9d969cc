// A whole campaign: its board, its history, and how much of that can be taken back.
import bytes { Bytes }
import unicode
import ./board {
  Board, Choice, Miss, Rewind, Secret, all_have_options, keeps_choices, keeps_destroyed,
}
import ./definitions { CardId, DeckId }
import ./events { Event }
import ./fair_play { keeps_misses, lies_in, searches, uncovers }
import ./moves { Move }
import ./refusals { Refusal }
import ./setup { PlayerId, Setup }

// A move that was made, as the players were told of it.
pub data Turn { events: List<Event>, is_revelation: Bool }

pub spec fn Turn.is_public(self, board: Board) -> Bool {
  every event in @events { event.is_public(board) }
}

pub type Campaign {
  pub readonly setup: Setup,
  pub readonly board: Board,
  pub readonly history: List<Turn> = [],
  pub readonly rewinds: List<Rewind> = [],  // One for each of the latest turns that can be undone.
  pub readonly unconfirmed: List<Turn> = [],  // The revelations that the players may have missed.
}
  // Undo reaches back to the last revelation, and no further.
  claim @rewinds.size <= @history.size
  claim every i in @history.size - @rewinds.size..@history.size { not @history[i].is_revelation }
  claim @rewinds.size == @history.size or @history[@history.size - @rewinds.size - 1].is_revelation

  // Each card stays with its own deck, and no undo will change that.
  claim @board.is_sorted_out(@setup.definitions)
  claim every rewind in @rewinds { rewind.is_sorted_out(@setup.definitions) }

  // What's told again, or turned face up again by an undo, has been shown before.
  claim every turn in @history { turn.is_public(@board) }
  claim every turn in @unconfirmed { turn.is_public(@board) }
  claim every rewind in @rewinds { rewind.agrees_with(@board.seen) }
  claim every rewind in @rewinds { rewind.has_shown_choices(@board) }

  // No choice waits without options, and no undo will change that.
  claim all_have_options(@board.waiting, @setup.definitions)
  claim every rewind in @rewinds { all_have_options(rewind.answered, @setup.definitions) }

  claim every method { keeps_revelations(old self, self) }
  claim every method except [undo] { keeps_destroyed(old @board, @board) }
  claim every method except [play, undo] { @board.waiting == old @board.waiting }
  claim every method except [play] { @board.chosen == old @board.chosen }
  claim every method except [play] { @board.misses == old @board.misses }
  claim every method except [confirm] { (old @unconfirmed).is_prefix_of(@unconfirmed) }

  // The misses stay true. has_true_misses says why this one has a condition.
  claim every method {
    if (old self).has_true_misses() { @has_true_misses() }
  }

pub Campaign is Bytes { is_saved = true }

// No revelation is struck from the history, no card or outcome is forgotten, no envelope is sealed
// again, and no card is added, dropped or reprinted.
pub spec fn keeps_revelations(before: Campaign, after: Campaign) -> Bool {
  (every i, turn in before.history {
    if turn.is_revelation { i < after.history.size and after.history[i] == turn }
  })
    and (every card in before.board.seen { after.board.seen.has(card) })
    and (every envelope in before.board.opened { after.board.opened.has(envelope) })
    and (every option in before.board.chosen { after.board.chosen.has(option) })
    and after.setup == before.setup
    and after.board.spots.size == before.board.spots.size
}

// No unseen card lies where a miss has ruled it out, and no undo will change that. Unlike the
// type's other rules, this isn't claimed outright, since each load would then have to test it, on
// every unseen card's name, and could refuse a save that opens today. It holds all the same: a
// campaign starts with no misses, as does a save from before they were kept, and every method keeps
// it true.
pub spec fn Campaign.has_true_misses(self) -> Bool {
  @board.has_true_misses(@setup.definitions)
    and every rewind in @rewinds { rewind.keeps_misses_true(@setup.definitions, @board) }
}

pub type UndoRefusal = no_moves | revealed

pub fn Campaign.new(take setup: Setup, take secret: Secret) -> Campaign {
  claim result.has_true_misses()

  board = Board.new(setup.definitions, secret)
  Campaign { setup, board }
}

pub fn Campaign.play(edit self, move: Move) fails Refusal uses nothing {
  claim fails == (refusals.refusal(old @setup.definitions, old @board, move) is not none)
  claim if fails { identical(self, old self) }
  claim if succeeds {
    @history.last() is some(turn)
      and is_recorded(old self, self, turn)
      and is_marked_rightly(old @board, @board, move, turn)
      and keeps_choices(old @board, @board, if move is :choose(_) { 1 } else { 0 })
      and uncovers(@setup.definitions, old @board, @board, move, turn.events)
      and searches(@setup.definitions, old @board, @board, move, turn.events)
      and keeps_misses(@setup.definitions, old @board, @board, turn.events)
  }

  before = copy @board
  events = moves.make(@setup.definitions, edit @board, move)
  turn = Turn { events, is_revelation: @board.revelations > before.revelations }
  @history.push(turn)
  if turn.is_revelation {
    @rewinds.clear()
    @unconfirmed.push(turn)
  } else {
    @rewinds.push(@board.rewind_for(before, move.choices_answered()))
  }
}

// The turn joins the history, and a revelation also joins those that a restart repeats.
spec fn is_recorded(before: Campaign, after: Campaign, turn: Turn) -> Bool {
  after.history == before.history + [turn]
    and after.unconfirmed
      == if turn.is_revelation { before.unconfirmed + [turn] } else { before.unconfirmed }
}

// A turn is a revelation just if the board counted one. Tidying never is, and any turn that tells
// news or uncovers a new outcome is.
spec fn is_marked_rightly(before: Board, after: Board, move: Move, turn: Turn) -> Bool {
  turn.is_revelation == (after.revelations > before.revelations)
    and if turn.is_revelation {
      not move.is_tidying()
    } else {
      (every event in turn.events { event.is_old_news(before) })
        and every option in after.chosen { before.chosen.has(option) }
    }
}

// The players say that they've read every revelation so far.
pub fn Campaign.confirm(edit self) {
  claim @unconfirmed.is_empty()
  claim identical(@board, old @board)
    and identical(@rewinds, old @rewinds)
    and @history == old @history

  @unconfirmed.clear()
}

// Takes back the last turn, and returns it.
pub fn Campaign.undo(edit self) -> Turn fails UndoRefusal uses nothing {
  claim succeeds == ((old @history).last() is some(last) and not last.is_revelation)
  claim if succeeds { @history + [result] == old @history } else { identical(self, old self) }
  claim @unconfirmed == old @unconfirmed

  turn = copy @history.last() else fail UndoRefusal.no_moves
  rewind = @rewinds.pop() else fail UndoRefusal.revealed
  @board.rewind(rewind)
  _ = @history.pop()
  turn
}

// For the proof alone: undo leaves no trace of a move, not even in the shuffles to come. That
// holds even if the players say ok in between.
pub fn is_undone_exactly(before: Campaign, move: Move, says_ok: Bool) -> ProofOnly<Bool> {
  claim result

  var campaign = copy before, expected = copy before
  campaign.play(move) catch _ { return proof_only(true) }
  if says_ok {
    campaign.confirm()
    expected.confirm()
  }

  _ = campaign.undo() catch _ { return proof_only(true) }
  proof_only(identical(campaign, expected))
}

// Wherever the cards are, there's a name that choose accepts for the oldest choice.
pub proof fn can_be_answered(campaign: Campaign, choice: Choice) {
  require campaign.board.waiting.first() == choice
  claim any option in campaign.setup.definitions.face(choice.source).options {
    refusals.refusal(campaign.setup.definitions, campaign.board, :choose(option.name)) is none
  }
}

// Unless a choice waits, a search for a card that's in the deck is never refused. The publisher's
// file gives no two cards one name, and no card a name that isn't allowed.
pub proof fn can_be_found(
  campaign: Campaign,
  player: PlayerId,
  deck: DeckId,
  card: CardId,
  name: Str,
) {
  require campaign.board.waiting.is_empty(), campaign.has_true_misses()
  require campaign.board.seen.has(card) or campaign.setup.definitions.allows_name(name)
  require lies_in(campaign.setup.definitions, campaign.board, card, deck, name)
  require unicode.name_key(campaign.setup.definitions.cards[card].name) returns _
  require every other: CardId, printed in campaign.setup.definitions.cards {
    other == card or unicode.name_key(printed.name) != unicode.name_key(name)
  }

  claim refusals.refusal(campaign.setup.definitions, campaign.board, :search(player, deck, name))
    is none
}
