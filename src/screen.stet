// Words what the players are shown. A function that returns Text ends each line with a newline.
// A proof can't line up two runs of a loop, so the screen builds its lists by map or filled_by.
part proofs/screen

import ./board { Choice, Pile, is_shown }
import ./campaign { Campaign, Turn, UndoRefusal }
import ./definitions { CardId, DeckId, Effect, EnvelopeId, OptionId, Source }
import ./events { Event }
import ./refusals { Refusal }
import ./requests { Misreading, Verb, View }
import ./secrecy { look_alike, shown_faces_match }
import ./setup { PlayerId, Setup }

// The last move is there for players who were cut off, and can't tell whether it was saved.
pub fn welcome(campaign: Campaign) -> Text {
  claim result.contains(campaign.unconfirmed.map(turn => in_full(campaign.setup, turn)).join(""))

  setup = campaign.setup
  var text = "{setup.definitions.title}. Type help for the commands.\n"
  if not campaign.unconfirmed.is_empty() {
    text.add("You may have missed this. Type ok once everyone has read it.\n")
    text.add(repeats(campaign))
  }

  if campaign.history.last() is some(turn) {
    text.add(
      "Your last move was number {campaign.history.size}: {sentence(setup, turn.events[0])}\n"
    )
  }

  text + reminder(campaign)
}

// The line about the oldest choice, if any is waiting.
pub fn reminder(campaign: Campaign) -> Text {
  choice_line(campaign.setup, campaign.board.waiting.first() else return "")
}

fn choice_line(setup: Setup, choice: Choice) -> Text {
  names = setup.definitions.face(choice.source).options.map(option => option.name).join(", ")
  "{setup.players[choice.player]} must choose for {source_label(setup, choice.source)}: {names}.\n"
}

fn source_label(setup: Setup, source: Source) -> Text {
  match source {
    :card(card) => setup.card_label(card)
    :letter(envelope) => "the {setup.envelope_name(envelope)} envelope"
  }
}

fn repeats(campaign: Campaign) -> Text {
  campaign.unconfirmed.map(turn => in_full(campaign.setup, turn)).join("")
}

pub fn prompt(campaign: Campaign) -> Str {
  if campaign.unconfirmed.is_empty() { "> " } else { "(ok when read) > " }
}

// A turn with the full text of each card and envelope that it showed.
pub fn in_full(setup: Setup, turn: Turn) -> Text {
  turn.events.map(event => "{sentence(setup, event)}\n{face_shown(setup, event)}").join("")
}

// A turn without those texts. The heading starts its first line, and the rest line up with that.
pub fn in_brief(setup: Setup, turn: Turn, heading: Str) -> Text {
  sentences = turn.events.map(event => "{sentence(setup, event)}\n")
  heading + sentences.join(" ".repeat(heading.size))
}

fn sentence(setup: Setup, event: Event) -> Text {
  match event {
    :drew(player, card) => "{setup.players[player]} draws {setup.card_label(card)}."
    :peeked(card) => "You peek at {setup.card_label(card)}."
    :discarded(card) => "{setup.card_label(card)} is discarded."
    :destroyed(card) => "{setup.card_label(card)} is destroyed."
    :destroyed_face_down(card) => "{setup.card_label(card)} is searched out and destroyed."
    :received(player, card) => "{setup.players[player]} takes {setup.card_label(card)}."
    :put_back(card, end) => "{setup.card_label(card)} goes on the {end.name} of its deck."
    :shuffled(deck) => "The {setup.deck_name(deck)} deck is shuffled."
    :reshuffled(deck) => "The {setup.deck_name(deck)} deck is shuffled with its discards."
    :opened(player, envelope) =>
      "{setup.players[player]} opens the {setup.envelope_name(envelope)} envelope."
    :found_in_envelope(player, card) => {
      // Otherwise a discard, which can be undone, would be the first to show the card's deck.
      deck = setup.deck_name(setup.definitions.cards[card].deck)
      "{setup.players[player]} finds {setup.card_label(card)}, which belongs to the {deck} deck."
    }
    :added(deck, count) =>
      "The {setup.deck_name(deck)} deck gains {card_count(count)}, unseen, and is shuffled."
    :ran_out(deck) => "The {setup.deck_name(deck)} deck is empty, so nothing is drawn."
    :effects_skipped(card) => "{setup.card_label(card)} has already had its effect."
    :chose(player, id) => {
      name = setup.definitions.option(id).name
      "{setup.players[player]} chooses {name} for {source_label(setup, id.source)}."
    }
    :found_by_search(player, card) => {
      deck = setup.deck_name(setup.definitions.cards[card].deck)
      "{setup.players[player]} searches the {deck} deck and finds {setup.card_label(card)}."
    }
    :missed_in_old_save(deck) => not_in_deck(setup, deck)
    :missed(player, id, name) => {
      deck = setup.deck_name(id)
      "{setup.players[player]} searches the {deck} deck and finds no card named {name}."
    }
  }
}

fn not_in_deck(setup: Setup, deck: DeckId) -> Text {
  "The {setup.deck_name(deck)} deck has no card by that name."
}

fn face_shown(setup: Setup, event: Event) -> Text {
  match event {
    :drew(_, card)
      | :peeked(card)
      | :destroyed_face_down(card)
      | :found_in_envelope(_, card)
      | :found_by_search(_, card) => face_text(setup, :card(card))
    :opened(_, envelope) => face_text(setup, :letter(envelope))
    :chose(_, option) => outcome_text(setup, option, "  | ")
    :discarded(_) | :destroyed(_) | :received(_, _) | :put_back(_, _) | :effects_skipped(_) => ""
    :shuffled(_) | :reshuffled(_) | :added(_, _) | :ran_out(_) => ""
    :missed_in_old_save(_) | :missed(_, _, _) => ""
  }
}

// The effects and options are printed with the text. Otherwise, drawing a card that was peeked at
// would show what it does for the first time, in a move that can be undone.
fn face_text(setup: Setup, source: Source) -> Text {
  count = setup.definitions.face(source).options.size
  options = List.filled_by(count, number => option_line(setup, OptionId { source, number }))
  face_opening(setup, source) + options.join("")
}

// The same, with each outcome that has been chosen under its option.
fn reread(campaign: Campaign, source: Source) -> Text {
  count = campaign.setup.definitions.face(source).options.size
  options = List.filled_by(count, number => option_entry(campaign, OptionId { source, number }))
  face_opening(campaign.setup, source) + options.join("")
}

// All that comes before the options.
fn face_opening(setup: Setup, source: Source) -> Text {
  face = setup.definitions.face(source)
  occasion = if source is :card(_) { "When drawn" } else { "When opened" }
  passage(setup, face.lines, face.effects, occasion, "  | ")
}

fn option_entry(campaign: Campaign, option: OptionId) -> Text {
  line = option_line(campaign.setup, option)
  if not campaign.board.chosen.has(option) { return line }
  line + outcome_text(campaign.setup, option, "  |   ")
}

fn outcome_text(setup: Setup, option: OptionId, margin: Str) -> Text {
  outcome = setup.definitions.option(option).outcome
  passage(setup, outcome.lines, outcome.effects, "When chosen", margin)
}

fn passage(setup: Setup, lines: [Text], effects: [Effect], occasion: Str, margin: Str) -> Text {
  var text = lines.map(line => "{margin}{line}\n").join("")
  if not effects.is_empty() {
    listed = effects.map(effect => effect_text(setup, effect)).join(", ")
    text.add("{margin}{occasion}: {listed}.\n")
  }

  text
}

fn option_line(setup: Setup, id: OptionId) -> Text {
  option = setup.definitions.option(id)
  card = option.needs else return "  | Option {option.name}: {option.label}\n"
  "  | Option {option.name} (needs {setup.definitions.cards[card].name}): {option.label}\n"
}

fn effect_text(setup: Setup, effect: Effect) -> Text {
  match effect {
    :draw(deck) => "draw from {setup.deck_name(deck)}"
    :open(envelope) => "open {setup.envelope_name(envelope)}"
    :discard(card) => "discard {setup.definitions.cards[card].name}"
    :destroy(card) => "destroy {setup.definitions.cards[card].name}"
    :shuffle(deck) => "shuffle {setup.deck_name(deck)}"
    :reshuffle(deck) => "reshuffle {setup.deck_name(deck)}"
  }
}

pub fn view(campaign: Campaign, which: View) -> Text {
  setup = campaign.setup
  match which {
    :overview => overview(campaign) + reminder(campaign)
    :card(card) => "{whereabouts(campaign, card)}\n{reread(campaign, :card(card))}"
    :envelope(envelope) if campaign.board.opened.has(envelope) =>
      "The {setup.envelope_name(envelope)} envelope says:\n{reread(campaign, :letter(envelope))}"
    :envelope(envelope) => "{envelope_outside(campaign, envelope)}\n"
    :seen => seen(campaign)
    :history => history(campaign)
    :help => Verb.all.map(verb => "  {usage(verb).pad_end(26)}{verb.purpose}\n").join("")
  }
}

fn overview(campaign: Campaign) -> Text {
  Setup { definitions, players } = campaign.setup
  decks = List.filled_by(definitions.decks.size, i => deck_lines(campaign, DeckId(i)))
  hands = List.filled_by(
    players.size,
    i => "{players[i]} holds: {contents(campaign, :hand(PlayerId(i)))}\n",
  )
  envelopes =
    List.filled_by(definitions.envelopes.size, i => "{envelope_outside(campaign, EnvelopeId(i))}\n")
  "{decks.join("")}{hands.join("")}{envelopes.join("")}Destroyed: {contents(campaign, :destroyed)}\n"
}

fn deck_lines(campaign: Campaign, deck: DeckId) -> Text {
  line = "Deck {campaign.setup.deck_name(deck)}: {contents(campaign, :deck(deck))}\n"
  if campaign.board.in_sight(:discards(deck)).is_empty() { return line }
  "{line}  Discards: {contents(campaign, :discards(deck))}\n"
}

fn contents(campaign: Campaign, pile: Pile) -> Text {
  places = campaign.board.in_sight(pile)
  listing(places.map(place => place.map(card => campaign.setup.card_label(card))))
}

// Lists the cards by their labels, with just a count for each run of face-down ones.
fn listing(labels: [Text?]) -> Text {
  if labels.is_empty() { return "nothing" }
  var parts = List<Text>()
  for run in labels.chunks_by(label => label is none) {
    if run[0] is none {
      parts.push("{card_count(run.size)} face down")
    } else {
      parts.append(run.filter_map(label => label))
    }
  }

  parts.join(", ")
}

fn envelope_outside(campaign: Campaign, id: EnvelopeId) -> Text {
  envelope = campaign.setup.definitions.envelopes[id]
  if campaign.board.opened.has(id) { return "Envelope {envelope.name}: opened" }
  "Envelope {envelope.name}: {if envelope.is_locked { "locked" } else { "sealed" }}. {envelope.label}"
}

fn whereabouts(campaign: Campaign, card: CardId) -> Text {
  setup = campaign.setup
  place = match campaign.board.spot(card).pile {
    :deck(deck) => "in the {setup.deck_name(deck)} deck"
    :hand(player) => "in {setup.players[player]}'s hand"
    :envelope(envelope) => "in the {setup.envelope_name(envelope)} envelope"
    :discards(deck) => "in the {setup.deck_name(deck)} discard pile"
    :destroyed => "destroyed"
  }

  "{setup.card_label(card)} is {place}."
}

fn seen(campaign: Campaign) -> Text {
  cards = campaign.board.seen
  lines = cards.map(card => "  {whereabouts(campaign, card)}\n")
  "You have seen {card_count(cards.size)}.\n{lines.join("")}"
}

fn history(campaign: Campaign) -> Text {
  entries = List.filled_by(campaign.history.size, index => history_entry(campaign, index))
  undoable = campaign.rewinds.size.with_noun("move", "moves")
  entries.join("") + "A * marks a revelation. You can take back {undoable}.\n"
}

fn history_entry(campaign: Campaign, index: Size) -> Text {
  turn = campaign.history[index]
  mark = if turn.is_revelation { "*" } else { " " }
  in_brief(campaign.setup, turn, "{index + 1}{mark} ".pad_start(6))
}

pub fn refusal(setup: Setup, reason: Refusal) -> Text {
  match reason {
    :too_few_cards(deck, left) => "The {setup.deck_name(deck)} deck has {card_count(left)}.\n"
    :not_in_play(card) => "{setup.card_label(card)} isn't in a hand or a discard pile.\n"
    :destroyed(card) => "{setup.card_label(card)} has left play forever.\n"
    :already_there(card) => "{setup.card_label(card)} is there already.\n"
    :already_open(envelope) => "The {setup.envelope_name(envelope)} envelope is open already.\n"
    :locked(envelope) =>
      "The {setup.envelope_name(envelope)} envelope is locked. The game will open it.\n"
    :must_choose(choice) => choice_line(setup, choice)
    :no_choice => "There's no choice to make.\n"
    :needs(card) => "That option needs {setup.definitions.cards[card].name} in a hand.\n"
    :not_in_deck(deck) => "{not_in_deck(setup, deck)}\n"
  }
}

pub fn undo_refusal(reason: UndoRefusal) -> Text {
  match reason {
    :no_moves => "There's no move to take back.\n"
    :revealed => "The last move revealed something, so it can't be taken back.\n"
  }
}

pub fn misreading(setup: Setup, reason: Misreading) -> Text {
  match reason {
    :unknown_verb => "That isn't a command. Type help for a list.\n"
    :usage(verb) => "Type it as: {usage(verb)}\n"
    :bad_count => "That isn't a number of cards.\n"
    :unknown_player => "There's no such player. The players are {setup.players.join(", ")}.\n"
    :unknown_deck => "There's no such deck. Type table for a list.\n"
    :unknown_envelope => "There's no such envelope. Type table for a list.\n"
    :unseen_card => "You haven't seen a card by that name. A card's name is in [brackets].\n"
  }
}

fn usage(verb: Verb) -> Text { "{verb.word} {verb.operands}".trim_end() }

fn card_count(count: Int) -> Text { count.with_noun("card", "cards") }
