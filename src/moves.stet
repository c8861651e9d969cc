// The moves that players can make, and what each does to the board.
import bytes { Bytes }
import unicode
import ./board {
  Board, Choice, End, Miss, Pile, all_have_options, can_follow, is_shown, keeps_choices,
}
import ./definitions { Card, CardId, DeckId, Definitions, Effect, EnvelopeId, OptionId }
import ./setup { PlayerId }

pub type Count = Int where it >= 1

pub type Move =
  | draw(PlayerId, DeckId, Count)
  | peek(DeckId, Count)
  | discard(CardId)
  | destroy(CardId)
  | give(CardId, PlayerId)
  | put_back(CardId, End)
  | shuffle(DeckId)
  | reshuffle(DeckId)
  | open(PlayerId, EnvelopeId)
  | choose(name: Text)                    // Answers the oldest choice.
  | search(PlayerId, DeckId, name: Text)  // The name may be an unseen card's, or no card's.

pub fn Move.choices_answered(self) -> Size {
  if self is :choose(_) { 1 } else { 0 }
}

// The move names no card that's unseen.
pub spec fn Move.is_public(self, board: Board) -> Bool {
  if self is :discard(card) | :destroy(card) | :give(card, _) | :put_back(card, _) {
    board.seen.has(card)
  }
}

// The move only rearranges cards, so a mistake in it can always be taken back.
pub spec fn Move.is_tidying(self) -> Bool {
  self is not :draw(_, _, _) | :peek(_, _) | :search(_, _, _) | :open(_, _) | :choose(_)
}

// Something that the players are told. A move has one or more.
pub type Event =
  | drew(PlayerId, CardId)
  | peeked(CardId)
  | discarded(CardId)
  | destroyed(CardId)
  | received(PlayerId, CardId)
  | put_back(CardId, End)
  | shuffled(DeckId)
  | reshuffled(DeckId)
  | opened(PlayerId, EnvelopeId)
  | found_in_envelope(PlayerId, CardId)
  | added(DeckId, count: Size)   // These were in the envelope too, and haven't been shown.
  | destroyed_face_down(CardId)  // Only an effect does this, and it shows the card.
  | ran_out(DeckId)
  | effects_skipped(CardId)
  | chose(PlayerId, OptionId)
  | found_by_search(PlayerId, CardId)
  | missed(PlayerId, DeckId, name: Text)
  | missed_in_old_save(DeckId)  // No move reports this now. Earlier builds didn't keep the name.

// Saves still know these cases by their first names.
pub Event is Bytes {
  found_in_envelope as "found"
  destroyed_face_down as "lost"
  found_by_search as "searched_out"
  missed_in_old_save as "searched_in_vain"
}

// The card that the event tells the players about.
pub spec fn Event.card(self) -> CardId? {
  match self {
    :drew(_, card) | :received(_, card) | :found_in_envelope(_, card) | :put_back(card, _) => card
    :peeked(card) | :discarded(card) | :destroyed(card) | :destroyed_face_down(card) => card
    :effects_skipped(card) | :found_by_search(_, card) => card
    :shuffled(_) | :reshuffled(_) | :opened(_, _) | :added(_, _) | :ran_out(_) => none
    :missed_in_old_save(_) | :missed(_, _, _) => none
    :chose(_, _) => none  // It names its card, but doesn't say where that is.
  }
}

// The event names no card that was face down on this board, opens no envelope, shows no new
// outcome, and rules no card out of a deck.
pub spec fn Event.is_old_news(self, board: Board) -> Bool {
  self is not :opened(_, _) | :missed_in_old_save(_) | :missed(_, _, _)
    and (if self is :chose(_, option) { board.chosen.has(option) })
    and if @card() is some(card) { board.has(card) and board.spot(card).is_face_up }
}

// The event names only what the players have been shown, so it's safe to tell again.
pub spec fn Event.is_public(self, board: Board) -> Bool {
  (if @card() is some(card) { board.seen.has(card) })
    and (if self is :chose(_, option) { board.chosen.has(option) })
    and if self is :opened(_, envelope) { board.opened.has(envelope) }
}

// The moves in between kept the board's rules, and they count as a revelation if they told any
// news.
pub spec fn is_fair(before: Board, after: Board, events: [Event]) -> Bool {
  can_follow(before, after)
    and (every event in events { event.is_public(after) })
    and if after.revelations == before.revelations {
      every event in events { event.is_old_news(before) }
    }
}

// The misses are still true, and a deck only forgets one if the players are told that it gained
// cards.
pub spec fn keeps_misses(
  definitions: Definitions,
  before: Board,
  after: Board,
  events: [Event],
) -> Bool {
  (if before.has_true_misses(definitions) { after.has_true_misses(definitions) })
    and every miss in before.misses {
      after.misses.has(miss)
        or any event in events { event is :added(deck, _) and deck == miss.deck }
    }
}

// No choice was answered, and any new ones have options and wait at the back.
spec fn only_asks(definitions: Definitions, before: Board, after: Board) -> Bool {
  keeps_choices(before, after, 0)
    and (if all_have_options(before.waiting, definitions) {
      all_have_options(after.waiting, definitions)
    })
    and identical(after.chosen, before.chosen)
}

// Choosing uncovers the outcome of the oldest choice's option by that name, and reports it first.
// No other outcome is uncovered, by any move.
pub spec fn uncovers(
  definitions: Definitions,
  before: Board,
  after: Board,
  move: Move,
  events: [Event],
) -> Bool {
  :choose(name) = move else return identical(after.chosen, before.chosen)
  events.first() is some(:chose(player, id))
    and before.waiting.first() == Choice { player, source: id.source }
    and unicode.name_key(definitions.option(id).name) == unicode.name_key(name)
    and every option: OptionId {
      after.chosen.has(option) == (before.chosen.has(option) or option == id)
    }
}

// A search moves at most one card, which has that name, from that deck to that hand. Every other
// card keeps its pile and its height, and stays face up or face down. It only finds nothing if the
// card isn't there, and it's a revelation unless it finds a card that was face up.
pub spec fn searches(
  definitions: Definitions,
  before: Board,
  after: Board,
  move: Move,
  events: [Event],
) -> Bool {
  :search(player, deck, name) = move else return true
  is_revelation = after.revelations > before.revelations
  after.waiting == before.waiting
    and identical(after.opened, before.opened)
    and if events is [:found_by_search(finder, card)] {
      finder == player
        and lies_in(definitions, before, card, deck, name)
        and after.spot(card).pile == :hand(player)
        and (every i, spot in before.spots { i == Int(card) or after.spots[i] == spot })
        and is_revelation == not before.spot(card).is_face_up
    } else {
      events == [:missed(player, deck, name)]
        and (every card: CardId { not lies_in(definitions, before, card, deck, name) })
        and after.spots == before.spots
        and after.misses.has(Miss(deck, name))
        and is_revelation
    }
}

// The card has this name, and is in this deck.
pub spec fn lies_in(
  definitions: Definitions,
  board: Board,
  card: CardId,
  deck: DeckId,
  name: Str,
) -> Bool {
  board.has(card)
    and board.spot(card).pile == :deck(deck)
    and unicode.name_key(definitions.cards[card].name) == unicode.name_key(name)
}

pub type Refusal =
  | too_few_cards(DeckId, left: Size)
  | not_in_play(CardId)
  | destroyed(CardId)
  | already_there(CardId)
  | already_open(EnvelopeId)
  | locked(EnvelopeId)
  | must_choose(Choice)
  | no_choice
  | needs(CardId)
  | not_in_deck(DeckId)

// The refusal names no card that's unseen, unless the waiting choice's options have named it.
pub spec fn Refusal.is_public(self, definitions: Definitions, board: Board) -> Bool {
  match self {
    :not_in_play(card) | :destroyed(card) | :already_there(card) => board.seen.has(card)
    :must_choose(choice) => board.waiting.first() == choice
    :needs(card) => board.waiting.first() is some(choice)
      and definitions.has_options(choice.source)
      and any option in definitions.face(choice.source).options { option.needs == card }
    :too_few_cards(_, _) | :already_open(_) | :locked(_) | :no_choice | :not_in_deck(_) => true
  }
}

// A refusal leaves no trace, so it may only depend on what the players already know.
pub fn refusal(definitions: Definitions, board: Board, move: Move) -> Refusal? {
  if move is :draw(_, _, _) | :peek(_, _) | :search(_, _, _) | :open(_, _)
      and board.waiting.first() is some(choice) {
    return :must_choose(choice)
  }

  match move {
    :draw(_, deck, count) | :peek(deck, count) => {
      left = board.in_sight(:deck(deck)).size
      if count > left { :too_few_cards(deck, left) } else { none }
    }
    :search(_, deck, name) => if may_be_in(definitions, board, deck, name) {
      none
    } else {
      :not_in_deck(deck)
    }
    :discard(card) if board.spot(card).pile == :discards(definitions.cards[card].deck) =>
      :already_there(card)
    :give(card, player) if board.spot(card).pile == :hand(player) => :already_there(card)
    :discard(card) | :destroy(card) | :give(card, _) | :put_back(card, _) => match board.spot(
      card
    ).pile {
      :hand(_) | :discards(_) => none
      :deck(_) | :envelope(_) => :not_in_play(card)
      :destroyed => :destroyed(card)
    }
    :open(_, envelope) if board.opened.has(envelope) => :already_open(envelope)
    :open(_, envelope) if definitions.envelopes[envelope].is_locked => :locked(envelope)
    :open(_, _) | :shuffle(_) | :reshuffle(_) => none
    :choose(name) => {
      choice = board.waiting.first() else return :no_choice
      face = definitions.face(choice.source)
      number = face.find_option(name) else return :must_choose(choice)
      if face.options[number].needs is some(card) and board.spot(card).pile is not :hand(_) {
        :needs(card)
      } else {
        none
      }
    }
  }
}

// For all that the players know, the deck may have a card by this name.
fn may_be_in(definitions: Definitions, board: Board, deck: DeckId, name: Str) -> Bool {
  if definitions.find_card(board.seen.keys(), name) is some(card) {
    board.spot(card).pile == :deck(deck)
  } else {
    definitions.allows_name(name)
      and not board.misses.has(Miss(deck, name))
      and board.has_unseen_card(:deck(deck))
  }
}

// Makes the move with all of its consequences, and returns what the players are to be told.
pub fn make(definitions: Definitions, edit board: Board, move: Move) -> List<Event> fails Refusal
    uses nothing {
  proved require board.is_sorted_out(definitions)
  claim fails == (refusal(definitions, old board, move) is not none)
  claim if fails { identical(board, old board) }
  claim if succeeds { is_fair(old board, board, result) }
  claim if move.is_tidying() { board.revelations == old board.revelations }
  claim if succeeds { keeps_choices(old board, board, move.choices_answered()) }
  claim if succeeds { uncovers(definitions, old board, board, move, result) }
  claim if succeeds { searches(definitions, old board, board, move, result) }
  claim if succeeds { keeps_misses(definitions, old board, board, result) }
  claim if all_have_options(old board.waiting, definitions) {
    all_have_options(board.waiting, definitions)
  }

  claim board.is_sorted_out(definitions)

  if refusal(definitions, board, move) is some(reason) { fail reason }
  match move {
    :draw(player, deck, count) => draw(definitions, edit board, player, deck, count)
    :open(player, envelope) => resolve(definitions, edit board, player, [:open(envelope)])
    :choose(name) => choose(definitions, edit board, name)
    :peek(deck, count) => peek(edit board, deck, count)
    :search(player, deck, name) => search(definitions, edit board, player, deck, name)
    :discard(card) => discard(definitions, edit board, card)
    :destroy(card) => destroy(edit board, card)
    :shuffle(deck) => shuffle(edit board, deck)
    :reshuffle(deck) => reshuffle(edit board, deck)
    :give(card, player) => {
      board.put(card, :hand(player))
      [:received(player, card)]
    }
    :put_back(card, end) => {
      board.put(card, :deck(definitions.cards[card].deck), end)
      [:put_back(card, end)]
    }
  }
}

// Each card's consequences are finished before the next card is drawn.
fn draw(
  definitions: Definitions,
  edit board: Board,
  player: PlayerId,
  deck: DeckId,
  count: Count,
) -> List<Event> {
  proved require board.is_sorted_out(definitions)
  claim is_fair(old board, board, result) and only_asks(definitions, old board, board)
  claim keeps_misses(definitions, old board, board, result)
  claim board.is_sorted_out(definitions)

  var events = List<Event>()
  for _ in 0..count {
    events.append(resolve(definitions, edit board, player, [:draw(deck)]))
  }

  events
}

fn choose(definitions: Definitions, edit board: Board, name: Str) -> List<Event> {
  proved require board.is_sorted_out(definitions)
  claim keeps_choices(old board, board, 1)
  claim uncovers(definitions, old board, board, :choose(name), result)
  claim keeps_misses(definitions, old board, board, result)
  claim if all_have_options(old board.waiting, definitions) {
    all_have_options(board.waiting, definitions)
  }

  claim is_fair(old board, board, result)
  claim board.is_sorted_out(definitions)

  Choice { player, source } = board.waiting[0]
  number = definitions.face(source).find_option(name) else panic("the move wasn't refused")
  option = OptionId { source, number }
  board.answer(option)
  var events: List<Event> = [:chose(player, option)]
  events.append(
    resolve(definitions, edit board, player, definitions.option(option).outcome.effects)
  )
  events
}

// Carries out the effects and all that they set off, depth first, as one chain. This never refuses,
// since that would tell the players about a hidden card and leave it where it was. It ends because
// an envelope only opens once, and a card only sets off its effects once in a chain.
fn resolve(
  definitions: Definitions,
  edit board: Board,
  player: PlayerId,
  effects: [Effect],
) -> List<Event> {
  proved require board.is_sorted_out(definitions)
  claim is_fair(old board, board, result) and only_asks(definitions, old board, board)
  claim keeps_misses(definitions, old board, board, result)
  claim board.is_sorted_out(definitions)

  var pending = effects.reversed()
  var drawn = Set<CardId>(), events = List<Event>()
  while pending.pop() is some(effect) {
    invariant is_fair(old board, board, events) and only_asks(definitions, old board, board)
    invariant keeps_misses(definitions, old board, board, events)
    invariant board.is_sorted_out(definitions)

    match effect {
      :draw(deck) => if board.cards_in(:deck(deck)).first() is some(card) {
        board.put(card, :hand(player))
        events.push(:drew(player, card))
        face = definitions.cards[card].face
        if not drawn.has(card) {
          drawn.add(card)
          ask(definitions, edit board, Choice { player, source: :card(card) })
          pending.append(face.effects.reversed())
        } else if not face.effects.is_empty() or not face.options.is_empty() {
          events.push(:effects_skipped(card))
        }
      } else {
        events.push(:ran_out(deck))
      }
      :open(envelope) => if not board.opened.has(envelope) {
        events.append(open(definitions, edit board, player, envelope))
        ask(definitions, edit board, Choice { player, source: :letter(envelope) })
        pending.append(definitions.envelopes[envelope].face.effects.reversed())
      }
      :discard(card) => if board.spot(card).pile is :hand(_) {
        events.append(discard(definitions, edit board, card))
      }
      :destroy(card) => if board.spot(card).pile is not :destroyed {
        events.append(destroy(edit board, card))
      }
      :shuffle(deck) => events.append(shuffle(edit board, deck))
      :reshuffle(deck) => events.append(reshuffle(edit board, deck))
    }
  }

  events
}

fn ask(definitions: Definitions, edit board: Board, choice: Choice) {
  proved require is_shown(choice.source, board.seen, board.opened)

  if not definitions.face(choice.source).options.is_empty() { board.ask(choice) }
}

fn open(
  definitions: Definitions,
  edit board: Board,
  player: PlayerId,
  envelope: EnvelopeId,
) -> List<Event> {
  proved require board.is_sorted_out(definitions)
  claim can_follow(old board, board) and board.revelations > old board.revelations

  claim board.is_sorted_out(definitions)

  claim every event in result { event.is_public(board) }
  claim board.opened.has(envelope)
  claim keeps_misses(definitions, old board, board, result)

  // The envelope is emptied, each card to the place that's printed for it, and no other card moves.
  claim every card: CardId {
    if board.has(card) {
      was = (old board).spot(card).pile
      board.spot(card).pile
        == if was == :envelope(envelope) {
          destination(definitions.cards[card], player)
        } else {
          was
        }
    }
  }

  board.break_seal(envelope)
  var events: List<Event> = [:opened(player, envelope)]
  var decks = Set<DeckId>()
  contents = board.cards_in(:envelope(envelope))
  for done, card in contents {
    invariant every other in contents { board.spot(other).pile is not :destroyed }
    invariant keeps_misses(definitions, old board, board, events)
    invariant board.is_sorted_out(definitions)
    invariant every event in events { event.is_public(board) }
    invariant every other in contents[..done] {
      if is_for_deck(definitions.cards[other]) { decks.has(definitions.cards[other].deck) }
    }

    invariant every other: CardId {
      if board.has(other) {
        is_found = contents[..done].has(other) and not is_for_deck(definitions.cards[other])
        board.spot(other).pile
          == if is_found { :hand(player) } else { (old board).spot(other).pile }
      }
    }

    printed = definitions.cards[card]
    if printed.sealed is some(sealed) and sealed.destination is :deck {
      decks.add(printed.deck)
    } else {
      board.put(card, :hand(player))
      events.push(:found_in_envelope(player, card))
    }
  }

  for deck in decks {
    invariant can_follow(old board, board) and board.revelations > old board.revelations
    invariant keeps_misses(definitions, old board, board, events)
    invariant board.is_sorted_out(definitions)
    invariant every event in events { event.is_public(board) }
    invariant every card: CardId {
      if board.has(card) {
        (was, printed) = ((old board).spot(card).pile, definitions.cards[card])
        stays = was != :envelope(envelope) or (is_for_deck(printed) and _rest.has(printed.deck))
        board.spot(card).pile == if stays { was } else { destination(printed, player) }
      }
    }

    cards = board.cards_in(:envelope(envelope)).filter(card => definitions.cards[card].deck == deck)
    prove every card: CardId {
      cards.has(card)
        == (board.has(card)
          and board.spot(card).pile == :envelope(envelope)
          and definitions.cards[card].deck == deck)
    }

    board.forget_misses(deck)
    board.shuffle_in(cards, deck)
    events.push(:added(deck, cards.size))
  }

  events
}

spec fn is_for_deck(card: Card) -> Bool { card.sealed?.destination == :deck }

spec fn destination(card: Card, opener: PlayerId) -> Pile {
  if is_for_deck(card) { :deck(card.deck) } else { :hand(opener) }
}

fn peek(edit board: Board, deck: DeckId, count: Count) -> List<Event> {
  claim is_fair(old board, board, result)

  cards = board.cards_in(:deck(deck))
  var events = List<Event>()
  for card in cards[..count] {
    invariant is_fair(old board, board, events)

    board.turn_over(card)
    events.push(:peeked(card))
  }

  events
}

// The players thought that the card might be there, so it's news if it isn't.
fn search(
  definitions: Definitions,
  edit board: Board,
  player: PlayerId,
  deck: DeckId,
  name: Str,
) -> List<Event> {
  proved require board.is_sorted_out(definitions)
  claim is_fair(old board, board, result)
  claim searches(definitions, old board, board, :search(player, deck, name), result)
  claim keeps_misses(definitions, old board, board, result)

  if definitions.find_card(board.cards_in(:deck(deck)), name) is some(card) {
    board.put(card, :hand(player))
    [:found_by_search(player, card)]
  } else {
    board.rule_out(Miss(deck, name))
    [:missed(player, deck, name)]
  }
}

fn discard(definitions: Definitions, edit board: Board, card: CardId) -> List<Event> {
  proved require board.spot(card).pile is not :destroyed
  claim is_fair(old board, board, result)

  board.put(card, :discards(definitions.cards[card].deck))
  [:discarded(card)]
}

fn destroy(edit board: Board, card: CardId) -> List<Event> {
  proved require board.spot(card).pile is not :destroyed
  claim is_fair(old board, board, result)

  was_face_up = board.spot(card).is_face_up
  board.put(card, :destroyed)
  if was_face_up { [:destroyed(card)] } else { [:destroyed_face_down(card)] }
}

fn shuffle(edit board: Board, deck: DeckId) -> List<Event> {
  claim is_fair(old board, board, result)

  board.shuffle(deck)
  [:shuffled(deck)]
}

fn reshuffle(edit board: Board, deck: DeckId) -> List<Event> {
  claim is_fair(old board, board, result)

  board.shuffle_in(board.cards_in(:discards(deck)), deck)
  [:reshuffled(deck)]
}
