// One sitting: reads the players' lines, and saves each change before it shows anything.
part proofs/session

import error
import io
import unicode
import ./campaign { Campaign, Turn, UndoRefusal, keeps_revelations }
import ./moves
import ./refusals { Refusal }
import ./requests { Misreading, View }
import ./saves { SaveFolder }
import ./screen
import ./secrecy { look_alike }

// What to show. It's worded from the campaign that was saved, and carries no text of its own.
type Reply =
  | welcome
  | prompt
  | end_of_prompt
  | last_turn
  | took_back(Turn)
  | confirmed
  | view(View)
  | misread(Misreading)
  | refused(Refusal)
  | undo_refused(UndoRefusal)

// The reply names only what the players have been shown.
spec fn Reply.is_public(self, campaign: Campaign) -> Bool {
  match self {
    :took_back(turn) => turn.is_public(campaign.board)
    :view(:card(card)) => campaign.board.seen.has(card)
    :refused(reason) => reason.is_public(campaign.setup.definitions, campaign.board)
    else => true
  }
}

pub fn run(saves: SaveFolder) {
  // Nothing is printed unless the campaign, exactly as it stands, is safe on the disk.
  claim before show(shown, _) { is_saved(shown) }
  claim never uses Stdout except [show]
  claim never uses files except [SaveFolder.load, SaveFolder.save, files.read]

  // No save loses a revelation that the one before had, or a reveal that's waiting for an ok.
  claim before SaveFolder.save(_, next) {
    if last SaveFolder.save(_, earlier) returned _ {
      keeps_revelations(earlier, next)
        and (earlier.unconfirmed.is_prefix_of(next.unconfirmed)
          or last requests.parse(_, _) returned :confirm)
    } else {
      last SaveFolder.load(_) returned loaded and identical(loaded, next)
    }
  }

  // All that's printed is the wording of a public reply, which depends on no secret
  // (`replies_agree`).
  claim before show(shown, reply) { reply.is_public(shown) }
  claim before io.write_stdout(text) {
    last wording(shown, reply) returned words
      and text == words.bytes
      and is_saved(shown)
      and reply.is_public(shown)
  }

  claim never uses Stdout except [io.write_stdout]
  claim never uses Log

  // The campaign only changes as the players' latest line asks. So no way of leaving counts as ok.
  claim before requests.parse(_, line) {
    last io.Reader.read_line(_, _) returned some(typed) and line == typed.utf8_lossy()
  }

  claim before Campaign.confirm(_) { last requests.parse(_, _) returned :confirm }
  claim before Campaign.undo(_) { last requests.parse(_, _) returned :undo }
  claim before Campaign.play(_, move) {
    last requests.parse(_, _) returned :move(asked) and asked == move
  }

  // An ok can't be for a reveal that wasn't printed. The welcome has the repeats, and each move is
  // shown before the next line is read.
  claim before Campaign.confirm(_) { show(_, :welcome) returned _ }
  claim before io.Reader.read_line(_, _) {
    after Campaign.play(_, _) returned _ { show(_, :last_turn) returned _ }
  }

  var campaign = saves.load()

  // The last run may have died between renaming its save and syncing it. If that save were shown as
  // it is, a power cut could still take the move back.
  save(saves, campaign)
  show(campaign, :welcome)

  var input = io.stdin()
  is_interactive = Terminal.is_terminal(:input)
  loop {
    invariant is_saved(campaign)  // Each request either saves, or changes nothing.

    if is_interactive { show(campaign, :prompt) }
    typed = input.read_line() else {
      if is_interactive { show(campaign, :end_of_prompt) }
      return
    }

    line = typed.utf8_lossy()
    if line.is_blank() { continue }
    reply = respond(saves, edit campaign, line) else return
    show(campaign, reply)
  }
}

spec fn is_saved(campaign: Campaign) -> Bool {
  last SaveFolder.save(_, saved) returned _ and identical(saved, campaign)
}

// Returns none if the players have quit.
fn respond(saves: SaveFolder, edit campaign: Campaign, line: Str) -> Reply? {
  reply = try carry_out(edit campaign, line)
  if reply is :last_turn | :took_back(_) | :confirmed { save(saves, campaign) }
  reply
}

fn carry_out(edit campaign: Campaign, line: Str) -> Reply? {
  request = requests.parse(campaign, line) catch reason { return :misread(reason) }
  match request {
    :look(view) => :view(view)
    :quit => none
    :move(move) => {
      campaign.play(move) catch reason { return :refused(reason) }
      :last_turn
    }
    :confirm => {
      campaign.confirm()
      :confirmed
    }
    :undo => :took_back(campaign.undo() catch reason { return :undo_refused(reason) })
  }
}

// A failure ends the sitting, since there's no telling whether the move reached the disk.
fn save(saves: SaveFolder, campaign: Campaign) {
  saves.save(campaign) catch e {
    fail error.other("couldn't save, so play again to see where the game stands: {e}")
  }
}

fn show(campaign: Campaign, reply: Reply) { io.write_stdout(wording(campaign, reply)) }

fn wording(campaign: Campaign, reply: Reply) -> Text {
  setup = campaign.setup
  match reply {
    :welcome => screen.welcome(campaign)
    :prompt => screen.prompt(campaign)
    :end_of_prompt => "\n"
    :last_turn =>
      screen.in_full(setup, campaign.history[campaign.history.size - 1]) + screen.reminder(campaign)
    :took_back(turn) => screen.in_brief(setup, turn, "Taken back: ") + screen.reminder(campaign)
    :confirmed => "Noted. Nothing so far will be repeated.\n"
    :view(view) => screen.view(campaign, view)
    :misread(reason) => screen.misreading(setup, reason)
    :refused(reason) => screen.refusal(setup, reason)
    :undo_refused(reason) => screen.undo_refusal(reason)
  }
}
