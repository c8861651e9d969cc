// Where every card lies, and what the players know about it.
import bytes { Bytes }
import random
import sha256
import unicode
import ./definitions { Card, CardId, DeckId, Definitions, EnvelopeId, OptionId, Source }
import ./setup { PlayerId }

pub type Pile =
  | deck(DeckId)
  | hand(PlayerId)
  | envelope(EnvelopeId)
  | discards(DeckId)
  | destroyed  // The discard pile that no card leaves.

pub type End = top | bottom

pub data Spot {
  pile: Pile,
  height: Int,       // A pile's highest card is its top one.
  is_face_up: Bool,  // The players know which card lies here, even if it's in a deck.
}

// A player has to pick one of the options on a card or a letter.
pub data Choice { player: PlayerId, source: Source }

// A search has shown that none of this deck's unseen cards has a name with this key.
pub data Miss { deck: DeckId, key: Text }

pub fn Miss.new(deck: DeckId, name: Str) -> Miss { Miss { deck, key: unicode.name_key(name) } }

// Every shuffle of a campaign follows from these random bytes, so it's the same after a restart.
pub type Secret = List<u8>

pub type Board {
  pub readonly spots: List<Spot>,  // Each card has one, so it can't be in two piles, or in none.
  pub readonly seen: Set<CardId> = Set(),
  pub readonly opened: Set<EnvelopeId> = Set(),
  pub readonly waiting: List<Choice> = [],     // The oldest is first.
  pub readonly chosen: Set<OptionId> = Set(),  // The players have seen these options' outcomes.
  pub readonly misses: Set<Miss> = Set(),
  // How many times a card has been turned over, an envelope opened, a new outcome shown or a deck's
  // misses changed. A card that was seen before counts again after a shuffle, since its place in
  // the deck is news.
  pub readonly revelations: Int = 0,
  next_height: Int,  // Every height is nearer to 0 than this.
  shuffles: Int = 0,
  secret: Secret,
}
  claim every i, spot in @spots { spot.agrees_with(@seen, i) }
  claim every choice in @waiting { is_shown(choice.source, @seen, @opened) }
  claim every option in @chosen { is_shown(option.source, @seen, @opened) }
  claim every method except [rewind] { can_follow(old self, self) }
  claim every method except [rewind, answer] { keeps_choices(old self, self, 0) }

pub Board is Bytes

// A card that's face up has been seen, and only decks and envelopes hold any that are face down.
pub spec fn Spot.agrees_with(self, seen: Set<CardId>, card: Int) -> Bool {
  if @is_face_up {
    u32.of(card) is some(id) and seen.has(CardId(id))
  } else {
    @pile is :deck(_) | :envelope(_)
  }
}

pub spec fn is_shown(source: Source, seen: Set<CardId>, opened: Set<EnvelopeId>) -> Bool {
  match source {
    :card(card) => seen.has(card)
    :letter(envelope) => opened.has(envelope)
  }
}

// What no run of moves can do.
pub spec fn can_follow(before: Board, after: Board) -> Bool {
  after.spots.size == before.spots.size
    and after.secret == before.secret
    and keeps_destroyed(before, after)
    and (every card in before.seen { after.seen.has(card) })
    and (every envelope in before.opened { after.opened.has(envelope) })
    and (every option in before.chosen { after.chosen.has(option) })
    and after.revelations >= before.revelations
    and (after.revelations > before.revelations or shows_nothing_new(before, after))
}

pub spec fn keeps_destroyed(before: Board, after: Board) -> Bool {
  every i in 0..before.spots.size {
    if before.spots[i].pile is :destroyed { after.spots[i].pile is :destroyed }
  }
}

pub spec fn shows_nothing_new(before: Board, after: Board) -> Bool {
  identical(after.seen, before.seen)
    and identical(after.opened, before.opened)
    and identical(after.chosen, before.chosen)
    and identical(after.misses, before.misses)
    and every i in 0..before.spots.size {
      if after.spots[i].is_face_up { before.spots[i].is_face_up }
    }
}

// But for those that were answered, the choices that waited before still do, and are still first.
pub spec fn keeps_choices(before: Board, after: Board, answered: Size) -> Bool {
  answered <= before.waiting.size and before.waiting[answered..].is_prefix_of(after.waiting)
}

// No card is in another deck than its own, or in another deck's discard pile.
pub spec fn Board.is_sorted_out(self, definitions: Definitions) -> Bool {
  @spots.size == definitions.cards.size
    and every i, spot in @spots { spot.suits(definitions.cards[i]) }
}

pub spec fn all_have_options(choices: [Choice], definitions: Definitions) -> Bool {
  every choice in choices { definitions.has_options(choice.source) }
}

pub spec fn Spot.suits(self, card: Card) -> Bool {
  if @pile is :deck(deck) | :discards(deck) { deck == card.deck }
}

// No miss is out of date, so refusing to repeat one never denies a card that's there.
pub spec fn Board.has_true_misses(self, definitions: Definitions) -> Bool {
  every i, spot in @spots { @misses_allow(definitions, i, spot) }
}

// If the card hasn't been seen, no miss says that it can't lie there.
spec fn Board.misses_allow(self, definitions: Definitions, card: Int, spot: Spot) -> Bool {
  if spot.pile is :deck(deck)
      and u32.of(card) is some(id)
      and not @seen.has(CardId(id))
      and definitions.cards.get(card) is some(printed)
      and unicode.name_key(printed.name) returns key {
    not @misses.has(Miss { deck, key })
  }
}

pub fn Board.new(definitions: Definitions, take secret: Secret) -> Board {
  claim result.spots.size == definitions.cards.size
  claim result.is_sorted_out(definitions)
  claim result.is_shuffled_from(secret)
  claim result.waiting.is_empty() and result.chosen.is_empty() and result.misses.is_empty()

  spots = List.filled_by(definitions.cards.size, i => {
    card = definitions.cards[i]
    pile: Pile = if card.sealed is some(sealed) {
      :envelope(sealed.envelope)
    } else {
      :deck(card.deck)
    }

    Spot { pile, height: -i, is_face_up: false }
  })

  var board = Board { spots, next_height: definitions.cards.size, secret }
  for id: DeckId, deck in definitions.decks {
    if deck.starts_shuffled { board.shuffle(id) }
  }

  board
}

pub spec fn Board.is_shuffled_from(self, secret: Secret) -> Bool { @secret == secret }

pub spec fn Board.has(self, card: CardId) -> Bool { 0 <= Int(card) < @spots.size }

pub fn Board.spot(self, card: CardId) -> Spot { @spots[Int(card)] }

// Returns the pile's cards, from the top down.
pub fn Board.cards_in(self, pile: Pile) -> List<CardId> {
  claim every card in result { @has(card) and @spot(card).pile == pile }
  claim every card: CardId {
    result.count_of(card) == if @has(card) and @spot(card).pile == pile { 1 } else { 0 }
  }

  claim result.all_distinct(card => card)

  var cards = List<CardId>()
  for i, spot in @spots {
    if spot.pile == pile { cards.push(CardId(i)) }
  }

  cards.sort_by_int(card => -@spot(card).height)
  cards
}

// The pile as the players see it, from the top down, with none for each card that's face down.
pub fn Board.in_sight(self, pile: Pile) -> List<CardId?> {
  claim every place in result {
    if place is some(card) { @seen.has(card) and @spot(card).is_face_up }
  }

  claim result.size == @cards_in(pile).size

  @cards_in(pile).map(card => if @spot(card).is_face_up { card } else { none })
}

// This goes by what the players know: the pile's size, and which of the seen cards are in it.
pub fn Board.has_unseen_card(self, pile: Pile) -> Bool {
  claim result == any card in @cards_in(pile) { not @seen.has(card) }

  seen_there = @seen.keys().filter(card => @spot(card).pile == pile)
  size = @in_sight(pile).size
  spec cards = @cards_in(pile)
  proof pigeonhole(seen_there, card => card, cards)
  if size > seen_there.size {
    prove if every card in cards { @seen.has(card) } { cards.size <= seen_there.size } by {
      pigeonhole(cards, card => card, seen_there)
    }
  }

  size > seen_there.size
}

pub fn Board.turn_over(edit self, card: CardId) {
  if @spot(card).is_face_up { return }
  @spots[Int(card)].is_face_up = true
  @seen.add(card)
  @revelations += 1
}

pub fn Board.break_seal(edit self, envelope: EnvelopeId) {
  @opened.add(envelope)
  @revelations += 1
}

// The players learn that a card isn't among the unseen ones in a deck.
pub fn Board.rule_out(edit self, take miss: Miss) {
  @misses.add(miss)
  @revelations += 1
}

// The players learn that a deck is gaining unseen cards, which may have any name.
pub fn Board.forget_misses(edit self, deck: DeckId) {
  @misses.retain(miss => miss.deck != deck)
  @revelations += 1
}

pub fn Board.ask(edit self, choice: Choice) {
  proved require is_shown(choice.source, @seen, @opened)

  @waiting.push(choice)
}

// Ends the oldest choice.
pub fn Board.answer(edit self, option: OptionId) {
  proved require @waiting.first()?.source == option.source

  _ = @waiting.remove(0)
  if @chosen.add(option) { @revelations += 1 }
}

// Moves a card in plain sight, which turns it over if it was face down.
pub fn Board.put(edit self, card: CardId, pile: Pile, end: End = :top) {
  proved require @spot(card).pile is not :destroyed

  @turn_over(card)
  height = if end is :top { @next_height } else { -@next_height }
  @spots[Int(card)] = Spot { pile, height, is_face_up: true }
  @next_height += 1
}

// A shuffle can be undone, so a card that it left face up would give away its new place.
pub spec fn Board.is_face_down(self, deck: DeckId) -> Bool {
  every spot in @spots {
    if spot.pile == :deck(deck) { not spot.is_face_up }
  }
}

// Adds cards to a deck without showing them, and shuffles it.
pub fn Board.shuffle_in(edit self, cards: [CardId], deck: DeckId) {
  proved require every card in cards { @has(card) and @spot(card).pile is not :destroyed }
  claim @revelations == old @revelations
  claim @is_face_down(deck)
  claim every i in 0..@spots.size {
    @spots[i].pile
      == if cards.any(card => Int(card) == i) { :deck(deck) } else { (old @spots)[i].pile }
  }

  for card in cards { @spots[Int(card)].pile = :deck(deck) }

  @shuffle(deck)
}

pub fn Board.shuffle(edit self, deck: DeckId) {
  claim @revelations == old @revelations
  claim every i in 0..@spots.size { @spots[i].pile == (old @spots)[i].pile }
  claim @is_face_down(deck)

  var cards = @cards_in(:deck(deck))
  seed = sha256.hmac_bytes(@secret, "shuffle {@shuffles}")
  var generator = random.new(seed.load_le64(0))
  generator.shuffle(edit cards)
  @shuffles += 1
  for depth, card in cards {
    edit spot = @spots[Int(card)]
    spot.height = -depth
    spot.is_face_up = false
  }
}

// What it takes to go back to an earlier board. It can't make anyone forget a card or an outcome,
// or reseal an envelope, so it's only for a move that revealed nothing.
pub type Rewind {
  changed: Map<Int, Spot>,
  next_height: Int,
  shuffles: Int,
  // The choices that the move answered, which go back to the front of the queue.
  pub readonly answered: List<Choice> = [],
  // How many of the choices that waited before the move were still waiting after it. Undo keeps
  // that many from the front of the queue, and drops the rest, which the move added.
  pub readonly still_waiting: Size = 0,
}

pub Rewind is Bytes

pub spec fn Rewind.leads(self, from: Board, to: Board) -> Bool {
  to.spots.size == from.spots.size
    and (every i in 0..from.spots.size { to.spots[i] == (@changed.get(i) else from.spots[i]) })
    and to.next_height == @next_height
    and to.shuffles == @shuffles
    and to.waiting == @answered + from.waiting.first_items(@still_waiting)
}

pub spec fn Rewind.is_sorted_out(self, definitions: Definitions) -> Bool {
  every i, spot in @changed {
    0 <= i < definitions.cards.size and spot.suits(definitions.cards[i])
  }
}

pub spec fn Rewind.agrees_with(self, seen: Set<CardId>) -> Bool {
  every i, spot in @changed { spot.agrees_with(seen, i) }
}

pub spec fn Rewind.has_shown_choices(self, board: Board) -> Bool {
  every choice in @answered { is_shown(choice.source, board.seen, board.opened) }
}

pub spec fn Rewind.keeps_misses_true(self, definitions: Definitions, board: Board) -> Bool {
  every i, spot in @changed { board.misses_allow(definitions, i, spot) }
}

pub fn Board.rewind_for(self, earlier: Board, answered: Size) -> Rewind {
  proved require earlier.spots.size == @spots.size
  proved require keeps_choices(earlier, self, answered)
  claim every i, spot in result.changed { 0 <= i < @spots.size and spot == earlier.spots[i] }
  claim result.leads(self, earlier)

  var changed = Map<Int, Spot>()
  for i, spot in earlier.spots {
    invariant every j in 0..@spots.size {
      (changed.get(j) else @spots[j]) == if j < i { earlier.spots[j] } else { @spots[j] }
    }

    if spot != @spots[i] { changed[i] = spot }
  }

  Rewind {
    changed,
    next_height: earlier.next_height,
    shuffles: earlier.shuffles,
    answered: copy earlier.waiting[..answered],
    still_waiting: earlier.waiting.size - answered,
  }
}

pub fn Board.rewind(edit self, rewind: Rewind) {
  proved require rewind.agrees_with(@seen) and rewind.has_shown_choices(self)
  claim rewind.leads(old self, self)
  claim @secret == old @secret

  @spots = List.filled_by(@spots.size, i => rewind.changed.get(i) else @spots[i])
  (@next_height, @shuffles) = (rewind.next_height, rewind.shuffles)
  @waiting = rewind.answered + @waiting.first_items(rewind.still_waiting)
}
