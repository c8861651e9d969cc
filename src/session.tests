// These tests type lines into games, and look at nothing but the words that come back.
import random { Rng }
import system { FakeDisk }
import ./definitions { Card, CardId, DeckId, EnvelopeId, Face, Option, OptionId, Sealed, Source }
import ./games { line_for, random_deck, random_face, random_move, random_outcome, random_setup }
import ./helpers { campaign_of, setup_of }
import ./setup { Setup }

with Fs, Disk, FileInfo, FileControl = FakeDisk.new()

fn new_folder() -> SaveFolder {
  io.make_folders("game")
  saves.open("game")
}

fn answer(folder: SaveFolder, edit campaign: Campaign, line: Str) -> Text {
  reply = respond(folder, edit campaign, line) else panic("nobody types quit")
  wording(campaign, reply)
}

fn random_line(edit rng: Rng, campaign: Campaign) -> Text {
  match rng.below(20) {
    0 | 1 => "undo"
    2 => "ok"
    3 => "{rng.choice(["card", "discard", "destroy"]) else "card"} c{rng.below(30)}"
    else => line_for(campaign.setup, random_move(edit rng, campaign.board))
  }
}

// All that the players can get onto the screen without making a move.
fn look_around(campaign: Campaign) -> Text {
  var views: List<View> = [:overview, :seen, :history, :help]
  for card in campaign.board.seen { views.push(:card(card)) }
  for id: EnvelopeId, _ in campaign.setup.definitions.envelopes { views.push(:envelope(id)) }
  replies: List<Reply> = [:welcome, :prompt]
  (replies + views.map(view => :view(view))).map(reply => wording(campaign, reply)).join("")
}

// The same box as seen from outside, with some other cards, letters and outcomes in it.
fn other_edition(edit rng: Rng, setup: Setup) -> Setup {
  var other = copy setup
  for i, edit card in other.definitions.cards {
    if rng.chance(0.15) {
      (card.name, card.title, card.face) = ("x{i}", "Other", random_face(edit rng, "Other"))
    }

    change_outcomes(edit rng, edit card.face)
  }

  for id: EnvelopeId, edit envelope in other.definitions.envelopes {
    if rng.chance(0.3) { envelope.face = random_face(edit rng, "Other") }
    change_outcomes(edit rng, edit envelope.face)
  }

  sealed = Sealed { envelope: EnvelopeId(0), destination: :deck }
  other.definitions.cards.push(Card { name: "c29", title: "Extra", deck: DeckId(0), sealed })
  other
}

fn change_outcomes(edit rng: Rng, edit face: Face) {
  var options: List<Option> = copy face.options
  for edit option in options {
    if rng.chance(0.3) { option.outcome = random_outcome(edit rng, "Other") }
  }

  face.options = options
}

// Types the same lines at two tables. A revelation that would tell them apart is skipped at both,
// so their differences stay hidden, and nothing else may show them. It has to do so by its own
// answer, unless views_may_tell, when it may also do so by what it leaves on view.
fn expect_only_revelations_tell(
  edit rng: Rng,
  take left: Campaign,
  take right: Campaign,
  views_may_tell: Bool,
) {
  folder = new_folder()
  expect look_around(left) == look_around(right)
  for _ in 0..100 {
    line = random_line(edit rng, left)
    before = (copy left, copy right)
    is_same_answer = answer(folder, edit left, line) == answer(folder, edit right, line)
    if not is_same_answer or look_around(left) != look_around(right) {
      expect not is_same_answer or views_may_tell
      expect has_revealed(before.0, left) and has_revealed(before.1, right)
      (left, right) = before
    }
  }
}

// The tables differ in their shuffles, cards, letters and outcomes.
test "only a revelation can tell two tables with different secrets apart" (seed: u32) {
  var rng = random.new(seed)
  setup = random_setup(edit rng)
  left = Campaign.new(setup, rng.bytes(32))
  right = Campaign.new(other_edition(edit rng, setup), rng.bytes(32))
  expect_only_revelations_tell(edit rng, left, right, views_may_tell: false)
}

// The same cards, packed another way. The decks start at the same sizes, so it looks the same.
// There are only a few changes, or nearly every revelation would tell the two apart and be skipped.
fn repacked(edit rng: Rng, setup: Setup) -> Setup {
  var other = copy setup
  if rng.chance(0.2) {
    other.definitions.decks[random_deck(edit rng)].starts_shuffled = false
  }

  edit cards = other.definitions.cards
  (i, j) = (rng.below(cards.size), rng.below(cards.size))
  (first, second) = (copy cards[i], copy cards[j])
  (cards[i].deck, cards[i].sealed) = (second.deck, second.sealed)
  (cards[j].deck, cards[j].sealed) = (first.deck, first.sealed)
  for edit card in cards {
    if card.sealed is some(sealed)
        and rng.chance(if sealed.destination is :hand { 0.7 } else { 0.1 }) {
      card.deck = random_deck(edit rng)
    }
  }

  other
}

// Here a view may tell too, as when a deck is one card short after a search.
test "only a revelation can tell how the cards were packed" (seed: u32) {
  var rng = random.new(seed)
  (setup, secret) = (random_setup(edit rng), rng.bytes(32))
  left = Campaign.new(setup, secret)
  right = Campaign.new(repacked(edit rng, setup), secret)
  expect_only_revelations_tell(edit rng, left, right, views_may_tell: true)
}

// Discarding the card shows its deck too, and that can be taken back.
test "finding a card in an envelope says which deck it belongs to" {
  deck = each("loot", "curses")
  var campaign =
    campaign_of("deck loot\ndeck curses\nenvelope box: Box\ncard ring for {deck}: Ring")
  expect answer(new_folder(), edit campaign, "open ann box").contains(deck)
}

// A move was made, and it can't be taken back.
fn has_revealed(before: Campaign, after: Campaign) -> Bool {
  var undone = copy after
  _ = undone.undo() catch _ { return after.history.size == before.history.size + 1 }
  false
}

test "a card, a letter or an outcome is first shown whole, by a revelation that restarts repeat until ok" (
  seed: u32,
) {
  var rng = random.new(seed)
  folder = new_folder()
  var campaign = Campaign.new(random_setup(edit rng), rng.bytes(32))
  var all_revealed = "", unconfirmed = ""
  folder.save(campaign)
  for _ in 0..80 {
    line = random_line(edit rng, campaign)
    before = copy campaign
    shown = answer(folder, edit campaign, line)
    if line == "ok" { unconfirmed.clear() }
    if has_revealed(before, campaign) {
      all_revealed.add(shown)

      // The waiting line follows the reveal, and isn't repeated with it.
      expect shown.ends_with(screen.reminder(campaign))
      unconfirmed.add(shown.trim_suffix(screen.reminder(campaign)))
    }

    campaign = folder.load()
    expect repeated_in(wording(campaign, :welcome)) == unconfirmed
    expect_only_seen(campaign, all_revealed)
    expect_only_seen(campaign, all_revealed + shown + look_around(campaign))
  }
}

fn repeated_in(welcome: Str) -> Text {
  (_, some(rest)) = welcome.cut_text("Type ok once everyone has read it.\n") else return ""
  rest.cut_text("Your last move").0
}

// The text has the words of every card, letter and outcome that was revealed, and of no other.
fn expect_only_seen(campaign: Campaign, text: Str) {
  for id: CardId, card in campaign.setup.definitions.cards {
    expect text.contains(card.title) == campaign.board.seen.has(id)
    expect text.contains(card.face.lines[0]) == campaign.board.seen.has(id)
    expect_only_chosen(campaign, :card(id), text)
  }

  for id: EnvelopeId, envelope in campaign.setup.definitions.envelopes {
    expect text.contains(envelope.face.lines[0]) == campaign.board.opened.has(id)
    expect_only_chosen(campaign, :letter(id), text)
  }
}

fn expect_only_chosen(campaign: Campaign, source: Source, text: Str) {
  for number, option in campaign.setup.definitions.face(source).options {
    expect text.contains(option.outcome.lines[0])
      == campaign.board.chosen.has(OptionId { source, number })
  }
}

test "an option is answered by typing its name as the waiting line prints it" {
  name =
    each("Été", "E\u{301}te\u{301}", "İPEK", "ΟΔΟΣ", "Straße", "it´s", "so\u{ad}ft", "this", "ok")
  var campaign = campaign_of("deck d\ncard a: A\noption {name}: Go.")
  folder = new_folder()
  expect answer(folder, edit campaign, "draw ann d").ends_with("choose for A [a]: {name}.\n")
  expect answer(folder, edit campaign, "choose {name}") == "Ann chooses {name} for A [a].\n"
}

test "a card is searched out by typing its name as the publisher's file has it" {
  name = each("Été", "E\u{301}te\u{301}", "İPEK", "ΟΔΟΣ", "Straße", "it´s", "ok")
  var campaign = campaign_of("deck d\ncard {name}: A")
  expect answer(new_folder(), edit campaign, "search ann d {name}")
    == "Ann searches the d deck and finds A [{name}].\n"
}

test "a card is found by its name as that looks, or else its line is refused" {
  invisible = each("", "\u{ad}", "\u{200b}", "\u{2060}", "\u{feff}")
  at = each(0..=3)
  name = "oil"[..at] + invisible + "oil"[at..]
  heading = each("card {name}", "card {name} into d", "card {name} for d")
  file = if heading.ends_with(" d") {
    "deck d\nenvelope e: E\n{heading}: Oil"
  } else {
    "envelope e: E\ndeck d\n{heading}: Oil"
  }

  var campaign = campaign_of(file) catch mistake {
    expect invisible != "" and mistake.line_number == 4
    return
  }

  folder = new_folder()
  for line in ["open ann e", "return oil top"] { _ = answer(folder, edit campaign, line) }
  expect answer(folder, edit campaign, "search ann d oil").contains("finds Oil")
}

test "every command that takes a card knows it by the name that's printed" {
  verb = each(requests.Verb.all.filter(verb => verb.operands.contains("CARD")))
  name = each("horn", "Été", "İPEK", "[odd]", "[half", "half]", "[]", "a[1]")
  var campaign = campaign_of("deck d\ncard {name}: Title")
  folder = new_folder()
  first = answer(folder, edit campaign, if verb is :search { "peek d" } else { "draw ann d" })
  label = first[first.find_or_end('T')..].trim_suffix(".\n")
  operands = verb.operands.replace("PLAYER", "bo").replace("DECK", "d").replace("|bottom", "")
  line = "{verb.word} {operands.replace("CARD", label.trim_prefix("Title "))}"
  expect answer(folder, edit campaign, line).contains(label)
}

// The name is put in brackets, so that any which it has of its own are kept.
fn expect_news_only_if_possible(name: Str) {
  var campaign = campaign_of("deck d\ncard rope: Rope")
  before = copy campaign
  _ = answer(new_folder(), edit campaign, "search ann d [{name}]")
  if can_name_a_card(name) {
    expect has_revealed(before, campaign)
  } else {
    expect campaign == before
  }
}

fn can_name_a_card(name: Str) -> Bool {
  setup = setup_of("deck d\ncard {name}: Title") catch _ { return false }
  setup.definitions.cards[0].name == name
}

test "a miss stops undo just if a publisher could have used that name" (name: Text) {
  expect_news_only_if_possible("a{name}b")
}

test "a miss goes by the file's rules for control characters, spaces and reserved words" {
  for (first, last) in [(0, 0xff), (0x2000, 0x206f), (0xfeff, 0xfeff)] {
    for code in first..=last {
      expect_news_only_if_possible("a{Char.of(u32(code)) else panic("it's in range")}b")
    }
  }

  for name in ["", "this", "THIS", "thistle", "[this]", "[]"] { expect_news_only_if_possible(name) }
}

// Players who come back to the table weren't there to see the line typed.
test "a restart and the history tell who searched which deck for which name" (seed: u32) {
  var rng = random.new(seed)
  (folder, setup) = (new_folder(), random_setup(edit rng))
  var campaign = Campaign.new(setup, rng.bytes(32))
  for _ in 0..60 {
    move = random_move(edit rng, campaign.board)
    _ = answer(folder, edit campaign, "ok")
    before = copy campaign
    _ = answer(folder, edit campaign, line_for(setup, move))
    if move is :search(player, deck, name) and has_revealed(before, campaign) {
      restarted = folder.load()
      listed = wording(restarted, :view(:history)).cut_text("{campaign.history.size}* ").1
      for told in [repeated_in(wording(restarted, :welcome)), listed else ""] {
        words = told.lines()[0].words().map(word => word.trim_chars(ascii_set("[].")))
        expect words.has(setup.players[player]) and words.has(setup.deck_name(deck))
        expect words.has(name)
      }
    }
  }
}

test "a miss gives the typed name in lower case, without its brackets" {
  (typed, name) = each(
    ("Foghorn", "foghorn"),
    ("[Straße]", "straße"),
    ("ΟΔΟΣ", "οδος"),
    ("[[Horn]]", "[horn]"),
    ("[Gull] \u{a0}", "gull"),
  )
  var campaign = campaign_of("deck d\ncard horn: Foghorn")
  expect answer(new_folder(), edit campaign, "search BO D {typed}")
    == "Bo searches the d deck and finds no card named {name}.\n"
}
