// The game as it would be played with paper cards, written from README.md and NOTES.md. Each pile
// is a plain list. It shares no logic with the program, which the tests below compare with it.
import random { Rng }
import ./board { Board, Choice, End, Pile }
import ./campaign { Campaign }
import ./definitions { CardId, DeckId, Definitions, Effect, EnvelopeId, Face, OptionId, Source }
import ./events { Event }
import ./games { Scale, random_move, random_move_with_any_card, random_setup }
import ./moves { Move }
import ./refusals { Refusal }
import ./setup { PlayerId }

type Tabletop {
  definitions: Definitions,
  piles: Map<Pile, List<CardId>> = Map(),  // Each from the top down.
  known: Set<CardId> = Set(),              // The cards that the players could point to.
  seen: Set<CardId> = Set(),
  opened: Set<EnvelopeId> = Set(),
  queue: List<Choice> = [],
  chosen: Set<OptionId> = Set(),
  missed: Map<DeckId, List<Text>> = Map(),  // Since an envelope last added cards to that deck.
  unsettled: Set<DeckId> = Set(),  // These were just shuffled, and may be in any order.
  // The rest is about the latest move.
  draws: List<CardId> = [],  // What the program drew, which settles the top of such a deck.
  events: List<Event> = [],
  is_news: Bool = false,
}

fn Tabletop.new(take definitions: Definitions) -> Tabletop {
  var tabletop = Tabletop { definitions }
  for id: CardId, card in definitions.cards {
    pile: Pile = if card.sealed is some(sealed) {
      :envelope(sealed.envelope)
    } else {
      :deck(card.deck)
    }

    tabletop.piles.get_or_insert(pile, []).push(id)
  }

  for id: DeckId, deck in definitions.decks {
    if deck.starts_shuffled { tabletop.unsettled.add(id) }
  }

  tabletop
}

fn Tabletop.cards(self, pile: Pile) -> List<CardId> { @piles.get(pile) else [] }

fn Tabletop.pile_of(self, card: CardId) -> Pile {
  @piles.keys().first_where(pile => @cards(pile).has(card)) else panic("a card was dropped")
}

fn Tabletop.home(self, card: CardId) -> DeckId { @definitions.cards[card].deck }

fn Tabletop.face(self, source: Source) -> Face {
  match source {
    :card(card) => @definitions.cards[card].face
    :letter(envelope) => @definitions.envelopes[envelope].face
  }
}

// The option of the oldest choice that has this name, which is in lower case.
fn Tabletop.offered(self, name: Str) -> OptionId? {
  source = @queue[0].source
  number = try @face(source).options.find_where(option => option.name.lower_ascii() == name)
  OptionId { source, number }
}

fn Tabletop.in_deck(self, deck: DeckId, name: Str) -> CardId? {
  @cards(:deck(deck)).first_where(card => @definitions.cards[card].name == name)
}

// The players can account for neither the card nor all of the deck.
fn Tabletop.is_absence_news(self, deck: DeckId, name: Str) -> Bool {
  not @seen.any(card => @definitions.cards[card].name == name)
    and not (@missed.get(deck) else []).has(name)
    and @cards(:deck(deck)).any(card => not @seen.has(card))
}

fn Tabletop.refusal(self, move: Move) -> Refusal? {
  match move {
    :choose(_) if @queue.is_empty() => :no_choice
    :choose(name) => {
      option = @offered(name) else return :must_choose(@queue[0])
      needed = try @face(option.source).options[option.number].needs
      if @pile_of(needed) is :hand(_) { none } else { :needs(needed) }
    }
    :draw(_, _, _) | :peek(_, _) | :search(_, _, _) | :open(_, _) if not @queue.is_empty() =>
      :must_choose(@queue[0])
    :search(_, deck, name) if @in_deck(deck, name) is none and not @is_absence_news(deck, name) =>
      :not_in_deck(deck)
    :draw(_, deck, count) | :peek(deck, count) if count > @cards(:deck(deck)).size =>
      :too_few_cards(deck, @cards(:deck(deck)).size)
    :open(_, envelope) if @opened.has(envelope) => :already_open(envelope)
    :open(_, envelope) if @definitions.envelopes[envelope].is_locked => :locked(envelope)
    :discard(card) => @refusal_to_move(card, :discards(@home(card)))
    :destroy(card) => @refusal_to_move(card, :destroyed)
    :give(card, player) => @refusal_to_move(card, :hand(player))
    :put_back(card, _) => @refusal_to_move(card, :deck(@home(card)))
    else => none
  }
}

fn Tabletop.refusal_to_move(self, card: CardId, to: Pile) -> Refusal? {
  from = @pile_of(card)
  if from is :destroyed { return :destroyed(card) }
  if from is :deck(_) | :envelope(_) { return :not_in_play(card) }
  if from == to { :already_there(card) } else { none }
}

fn Tabletop.play(edit self, move: Move, take draws: List<CardId>) {
  (@draws, @events, @is_news) = (draws, [], false)
  match move {
    :draw(player, deck, count) => for _ in 0..count { @start_chain(player, :draw(deck)) }
    :open(player, envelope) => @start_chain(player, :open(envelope))
    :peek(deck, count) => for card in @cards(:deck(deck))[..count] { @show(card, :peeked(card)) }
    :discard(card) => @lay(card, :discards(@home(card)), :discarded(card))
    :destroy(card) => @lay(card, :destroyed, :destroyed(card))
    :give(card, player) => @lay(card, :hand(player), :received(player, card))
    :put_back(card, end) => @lay(card, :deck(@home(card)), :put_back(card, end), end)
    :shuffle(deck) => @mix([], deck, :shuffled(deck))
    :reshuffle(deck) => @mix(@cards(:discards(deck)), deck, :reshuffled(deck))
    :choose(name) => @choose(@offered(name) else panic("it would have been refused"))
    :search(player, deck, name) => if @in_deck(deck, name) is some(card) {
      @lay(card, :hand(player), :found_by_search(player, card))
    } else {
      (@events, @is_news) = ([:missed(player, deck, name)], true)
      @missed.get_or_insert(deck, []).push(name)
    }
  }
}

fn Tabletop.choose(edit self, option: OptionId) {
  player = @queue.remove(0).player
  @is_news = not @chosen.has(option)
  @chosen.add(option)
  @events.push(:chose(player, option))
  var drawn = List<CardId>()
  for effect in @face(option.source).options[option.number].outcome.effects {
    @follow(player, effect, edit drawn)
  }
}

fn Tabletop.start_chain(edit self, player: PlayerId, first: Effect) {
  var drawn = List<CardId>()
  @follow(player, first, edit drawn)
}

fn Tabletop.follow(edit self, player: PlayerId, effect: Effect, edit drawn: List<CardId>) {
  match effect {
    :draw(deck) if @cards(:deck(deck)).is_empty() => @events.push(:ran_out(deck))
    :draw(deck) => {
      card = @draws.remove(0)
      expect @pile_of(card) == :deck(deck)
      expect @unsettled.has(deck) or card == @cards(:deck(deck))[0]
      @lay(card, :hand(player), :drew(player, card))
      effects = copy @definitions.cards[card].face.effects
      asks = @face(:card(card)).options.size > 0
      if not drawn.has(card) {
        drawn.push(card)
        if asks { @queue.push(Choice { player, source: :card(card) }) }
        for next in effects { @follow(player, next, edit drawn) }
      } else if asks or not effects.is_empty() {
        @events.push(:effects_skipped(card))
      }
    }
    :open(envelope) => if not @opened.has(envelope) {
      @open(player, envelope)
      for next in copy @definitions.envelopes[envelope].face.effects {
        @follow(player, next, edit drawn)
      }
    }
    :discard(card) => if @pile_of(card) is :hand(_) {
      @lay(card, :discards(@home(card)), :discarded(card))
    }
    :destroy(card) => if @pile_of(card) is not :destroyed {
      @lay(
        card,
        :destroyed,
        if @known.has(card) { :destroyed(card) } else { :destroyed_face_down(card) },
      )
    }
    :shuffle(deck) => @mix([], deck, :shuffled(deck))
    :reshuffle(deck) => @mix(@cards(:discards(deck)), deck, :reshuffled(deck))
  }
}

fn Tabletop.open(edit self, player: PlayerId, envelope: EnvelopeId) {
  @opened.add(envelope)
  @is_news = true
  @events.push(:opened(player, envelope))
  letter = Source.letter(envelope)
  if @face(letter).options.size > 0 { @queue.push(Choice { player, source: letter }) }
  for card in @cards(:envelope(envelope)) {
    if @definitions.cards[card].sealed?.destination == :hand {
      @lay(card, :hand(player), :found_in_envelope(player, card))
    }
  }

  while @cards(:envelope(envelope)).first() is some(first) {
    deck = @home(first)
    cards = @cards(:envelope(envelope)).filter(card => @home(card) == deck)
    @mix(cards, deck, :added(deck, cards.size))
    @missed[deck] = []
  }
}

fn Tabletop.show(edit self, card: CardId, event: Event) {
  if not @known.has(card) { @is_news = true }
  @known.add(card)
  @seen.add(card)
  @events.push(event)
}

fn Tabletop.lay(edit self, card: CardId, pile: Pile, event: Event, end: End = :top) {
  @slide(card, pile, end)
  @show(card, event)
}

fn Tabletop.slide(edit self, card: CardId, pile: Pile, end: End) {
  expect @pile_of(card) is not :destroyed
  for _, edit cards in @piles { cards.retain(other => other != card) }
  edit cards = @piles.get_or_insert(pile, [])
  cards.insert(if end is :top { 0 } else { cards.size }, card)
}

fn Tabletop.mix(edit self, added: [CardId], deck: DeckId, event: Event) {
  for card in added { @slide(card, :deck(deck), :top) }
  @known = @known.difference(Set.of(@cards(:deck(deck))))
  @unsettled.add(deck)
  @events.push(event)
}

// Takes the order of each deck that was just shuffled from the board. All else has to agree.
fn Tabletop.compare(edit self, board: Board) {
  for deck in replace(edit @unsettled, Set()) {
    shuffled = board.cards_in(:deck(deck))
    expect shuffled.sorted() == @cards(:deck(deck)).sorted()
    @piles[:deck(deck)] = shuffled
  }

  for pile, cards in @piles { expect board.cards_in(pile) == cards }
  for i, spot in board.spots { expect spot.is_face_up == @known.has(CardId(i)) }
  expect board.seen == @seen and board.opened == @opened
  expect board.waiting == @queue and board.chosen == @chosen
}

fn cards_drawn(events: [Event]) -> List<CardId> {
  events.filter_map(event => if event is :drew(_, card) { card } else { none })
}

fn compare_game(seed: u32, scale: Scale, next_move: fn(edit Rng, Board) -> Move) {
  var rng = random.new(seed)
  var campaign = Campaign.new(random_setup(edit rng, scale), rng.bytes(32))
  var tabletop = Tabletop(campaign.setup.definitions), undoable = List<(Campaign, Tabletop)>()
  for _ in 0..120 {
    tabletop.compare(campaign.board)
    expect campaign.rewinds.size == undoable.size
    if rng.chance(0.15) {
      if undoable.pop() is some((earlier, earlier_tabletop)) {
        _ = campaign.undo()
        expect campaign == earlier
        tabletop = earlier_tabletop
      } else {
        expect campaign.undo() fails _
      }

      continue
    }

    move = next_move(edit rng, campaign.board)
    expect refusals.refusal(campaign.setup.definitions, campaign.board, move)
      == tabletop.refusal(move)
    before = copy campaign
    campaign.play(move) catch _ { continue }
    turn = campaign.history[campaign.history.size - 1]
    undoable.push((before, tabletop))
    tabletop.play(move, cards_drawn(turn.events))
    expect turn.events == tabletop.events and turn.is_revelation == tabletop.is_news
    if tabletop.is_news { undoable.clear() }
  }
}

test "moves and undo do what they would with paper cards" (seed: u32) {
  compare_game(seed, :full, (edit rng, board) => random_move(edit rng, board))
}

test "a tiny game goes as it would with paper cards, even if a move names a hidden one" (
  seed: u32,
) {
  compare_game(seed, :tiny, (edit rng, board) => random_move_with_any_card(edit rng, board, :tiny))
}
