// The moves that players can make, and what each does to the board.
import ./board {
  Board, Choice, End, Miss, Pile, all_have_options, can_follow, is_shown, keeps_choices,
}
import ./definitions { Card, CardId, DeckId, Definitions, Effect, EnvelopeId, OptionId }
import ./events { Event }
import ./fair_play { is_fair, keeps_misses, only_asks, searches, uncovers }
import ./refusals { Refusal }
import ./setup { PlayerId }

pub type Count = Int where it >= 1

pub type Move =
  | draw(PlayerId, DeckId, Count)
  | peek(DeckId, Count)
  | discard(CardId)
  | destroy(CardId)
  | give(CardId, PlayerId)
  | put_back(CardId, End)
  | shuffle(DeckId)
  | reshuffle(DeckId)
  | open(PlayerId, EnvelopeId)
  | choose(name: Text)                    // Answers the oldest choice.
  | search(PlayerId, DeckId, name: Text)  // The name may be an unseen card's, or no card's.

pub fn Move.choices_answered(self) -> Size {
  if self is :choose(_) { 1 } else { 0 }
}

// The move names no card that's unseen.
pub spec fn Move.is_public(self, board: Board) -> Bool {
  if self is :discard(card) | :destroy(card) | :give(card, _) | :put_back(card, _) {
    board.seen.has(card)
  }
}

// The move only rearranges cards, so a mistake in it can always be taken back.
pub spec fn Move.is_tidying(self) -> Bool {
  self is not :draw(_, _, _) | :peek(_, _) | :search(_, _, _) | :open(_, _) | :choose(_)
}

// Makes the move with all of its consequences, and returns what the players are to be told.
pub fn make(definitions: Definitions, edit board: Board, move: Move) -> List<Event> fails Refusal
    uses nothing {
  proved require board.is_sorted_out(definitions)
  claim fails == (refusals.refusal(definitions, old board, move) is not none)
  claim if fails { identical(board, old board) }
  claim if succeeds { is_fair(old board, board, result) }
  claim if move.is_tidying() { board.revelations == old board.revelations }
  claim if succeeds { keeps_choices(old board, board, move.choices_answered()) }
  claim if succeeds { uncovers(definitions, old board, board, move, result) }

  claim if succeeds { searches(definitions, old board, board, move, result) }

  claim if succeeds { keeps_misses(definitions, old board, board, result) }

  claim if all_have_options(old board.waiting, definitions) {
    all_have_options(board.waiting, definitions)
  }

  claim board.is_sorted_out(definitions)

  if refusals.refusal(definitions, board, move) is some(reason) { fail reason }
  match move {
    :draw(player, deck, count) => draw(definitions, edit board, player, deck, count)
    :open(player, envelope) => resolve(definitions, edit board, player, [:open(envelope)])
    :choose(name) => choose(definitions, edit board, name)
    :peek(deck, count) => peek(edit board, deck, count)
    :search(player, deck, name) => search(definitions, edit board, player, deck, name)
    :discard(card) => discard(definitions, edit board, card)
    :destroy(card) => destroy(edit board, card)
    :shuffle(deck) => shuffle(edit board, deck)
    :reshuffle(deck) => reshuffle(edit board, deck)
    :give(card, player) => {
      board.put(card, :hand(player))
      [:received(player, card)]
    }
    :put_back(card, end) => {
      board.put(card, :deck(definitions.cards[card].deck), end)
      [:put_back(card, end)]
    }
  }
}

// Each card's consequences are finished before the next card is drawn.
fn draw(
  definitions: Definitions,
  edit board: Board,
  player: PlayerId,
  deck: DeckId,
  count: Count,
) -> List<Event> {
  proved require board.is_sorted_out(definitions)
  claim is_fair(old board, board, result) and only_asks(definitions, old board, board)
  claim keeps_misses(definitions, old board, board, result)
  claim board.is_sorted_out(definitions)

  var events = List<Event>()
  for _ in 0..count {
    events.append(resolve(definitions, edit board, player, [:draw(deck)]))
  }

  events
}

fn choose(definitions: Definitions, edit board: Board, name: Str) -> List<Event> {
  proved require board.is_sorted_out(definitions)
  claim keeps_choices(old board, board, 1)
  claim uncovers(definitions, old board, board, :choose(name), result)
  claim keeps_misses(definitions, old board, board, result)
  claim if all_have_options(old board.waiting, definitions) {
    all_have_options(board.waiting, definitions)
  }

  claim is_fair(old board, board, result)
  claim board.is_sorted_out(definitions)

  Choice { player, source } = board.waiting[0]
  number = definitions.face(source).find_option(name) else panic("the move wasn't refused")
  option = OptionId { source, number }
  board.answer(option)
  var events: List<Event> = [:chose(player, option)]
  events.append(
    resolve(definitions, edit board, player, definitions.option(option).outcome.effects)
  )
  events
}

// Carries out the effects and all that they set off, depth first, as one chain. This never refuses,
// since that would tell the players about a hidden card and leave it where it was. It ends because
// an envelope only opens once, and a card only sets off its effects once in a chain.
fn resolve(
  definitions: Definitions,
  edit board: Board,
  player: PlayerId,
  effects: [Effect],
) -> List<Event> {
  proved require board.is_sorted_out(definitions)
  claim is_fair(old board, board, result) and only_asks(definitions, old board, board)
  claim keeps_misses(definitions, old board, board, result)
  claim board.is_sorted_out(definitions)

  var pending = effects.reversed()
  var drawn = Set<CardId>(), events = List<Event>()
  while pending.pop() is some(effect) {
    invariant is_fair(old board, board, events) and only_asks(definitions, old board, board)
    invariant keeps_misses(definitions, old board, board, events)
    invariant board.is_sorted_out(definitions)

    match effect {
      :draw(deck) => if board.cards_in(:deck(deck)).first() is some(card) {
        board.put(card, :hand(player))
        events.push(:drew(player, card))
        face = definitions.cards[card].face
        if not drawn.has(card) {
          drawn.add(card)
          ask(definitions, edit board, Choice { player, source: :card(card) })
          pending.append(face.effects.reversed())
        } else if not face.effects.is_empty() or not face.options.is_empty() {
          events.push(:effects_skipped(card))
        }
      } else {
        events.push(:ran_out(deck))
      }
      :open(envelope) => if not board.opened.has(envelope) {
        events.append(open(definitions, edit board, player, envelope))
        ask(definitions, edit board, Choice { player, source: :letter(envelope) })
        pending.append(definitions.envelopes[envelope].face.effects.reversed())
      }
      :discard(card) => if board.spot(card).pile is :hand(_) {
        events.append(discard(definitions, edit board, card))
      }
      :destroy(card) => if board.spot(card).pile is not :destroyed {
        events.append(destroy(edit board, card))
      }
      :shuffle(deck) => events.append(shuffle(edit board, deck))
      :reshuffle(deck) => events.append(reshuffle(edit board, deck))
    }
  }

  events
}

fn ask(definitions: Definitions, edit board: Board, choice: Choice) {
  proved require is_shown(choice.source, board.seen, board.opened)

  if not definitions.face(choice.source).options.is_empty() { board.ask(choice) }
}

fn open(
  definitions: Definitions,
  edit board: Board,
  player: PlayerId,
  envelope: EnvelopeId,
) -> List<Event> {
  proved require board.is_sorted_out(definitions)
  claim can_follow(old board, board) and board.revelations > old board.revelations

  claim board.is_sorted_out(definitions)

  claim every event in result { event.is_public(board) }
  claim board.opened.has(envelope)
  claim keeps_misses(definitions, old board, board, result)

  // The envelope is emptied, each card to the place that's printed for it, and no other card moves.
  claim every card: CardId {
    if board.has(card) {
      was = (old board).spot(card).pile
      board.spot(card).pile
        == if was == :envelope(envelope) {
          destination(definitions.cards[card], player)
        } else {
          was
        }
    }
  }

  board.break_seal(envelope)
  var events: List<Event> = [:opened(player, envelope)]
  var decks = Set<DeckId>()
  contents = board.cards_in(:envelope(envelope))
  for done, card in contents {
    invariant every other in contents { board.spot(other).pile is not :destroyed }
    invariant keeps_misses(definitions, old board, board, events)
    invariant board.is_sorted_out(definitions)
    invariant every event in events { event.is_public(board) }
    invariant every other in contents[..done] {
      if is_for_deck(definitions.cards[other]) { decks.has(definitions.cards[other].deck) }
    }

    invariant every other: CardId {
      if board.has(other) {
        is_found = contents[..done].has(other) and not is_for_deck(definitions.cards[other])
        board.spot(other).pile
          == if is_found { :hand(player) } else { (old board).spot(other).pile }
      }
    }

    printed = definitions.cards[card]
    if printed.sealed is some(sealed) and sealed.destination is :deck {
      decks.add(printed.deck)
    } else {
      board.put(card, :hand(player))
      events.push(:found_in_envelope(player, card))
    }
  }

  for deck in decks {
    invariant can_follow(old board, board) and board.revelations > old board.revelations
    invariant keeps_misses(definitions, old board, board, events)
    invariant board.is_sorted_out(definitions)
    invariant every event in events { event.is_public(board) }
    invariant every card: CardId {
      if board.has(card) {
        (was, printed) = ((old board).spot(card).pile, definitions.cards[card])
        stays = was != :envelope(envelope) or (is_for_deck(printed) and _rest.has(printed.deck))
        board.spot(card).pile == if stays { was } else { destination(printed, player) }
      }
    }

    cards = board.cards_in(:envelope(envelope)).filter(card => definitions.cards[card].deck == deck)
    prove every card: CardId {
      cards.has(card)
        == (board.has(card)
          and board.spot(card).pile == :envelope(envelope)
          and definitions.cards[card].deck == deck)
    }

    board.forget_misses(deck)
    board.shuffle_in(cards, deck)
    events.push(:added(deck, cards.size))
  }

  events
}

spec fn is_for_deck(card: Card) -> Bool { card.sealed?.destination == :deck }

spec fn destination(card: Card, opener: PlayerId) -> Pile {
  if is_for_deck(card) { :deck(card.deck) } else { :hand(opener) }
}

fn peek(edit board: Board, deck: DeckId, count: Count) -> List<Event> {
  claim is_fair(old board, board, result)

  cards = board.cards_in(:deck(deck))
  var events = List<Event>()
  for card in cards[..count] {
    invariant is_fair(old board, board, events)

    board.turn_over(card)
    events.push(:peeked(card))
  }

  events
}

// The players thought that the card might be there, so it's news if it isn't.
fn search(
  definitions: Definitions,
  edit board: Board,
  player: PlayerId,
  deck: DeckId,
  name: Str,
) -> List<Event> {
  proved require board.is_sorted_out(definitions)
  claim is_fair(old board, board, result)
  claim searches(definitions, old board, board, :search(player, deck, name), result)
  claim keeps_misses(definitions, old board, board, result)

  if definitions.find_card(board.cards_in(:deck(deck)), name) is some(card) {
    board.put(card, :hand(player))
    [:found_by_search(player, card)]
  } else {
    board.rule_out(Miss(deck, name))
    [:missed(player, deck, name)]
  }
}

fn discard(definitions: Definitions, edit board: Board, card: CardId) -> List<Event> {
  proved require board.spot(card).pile is not :destroyed
  claim is_fair(old board, board, result)

  board.put(card, :discards(definitions.cards[card].deck))
  [:discarded(card)]
}

fn destroy(edit board: Board, card: CardId) -> List<Event> {
  proved require board.spot(card).pile is not :destroyed
  claim is_fair(old board, board, result)

  was_face_up = board.spot(card).is_face_up
  board.put(card, :destroyed)
  if was_face_up { [:destroyed(card)] } else { [:destroyed_face_down(card)] }
}

fn shuffle(edit board: Board, deck: DeckId) -> List<Event> {
  claim is_fair(old board, board, result)

  board.shuffle(deck)
  [:shuffled(deck)]
}

fn reshuffle(edit board: Board, deck: DeckId) -> List<Event> {
  claim is_fair(old board, board, result)

  board.shuffle_in(board.cards_in(:discards(deck)), deck)
  [:reshuffled(deck)]
}
