// What the `then` lines do. A move that draws, discards, destroys or shuffles does the same.
import ./board { Board, Choice, is_shown }
import ./definitions { CardId, DeckId, Definitions, Effect }
import ./envelopes
import ./events { Event }
import ./fair_play { is_fair, is_lawful }
import ./setup { PlayerId }

// Carries out the effects and all that they set off, depth first, as one chain. This never refuses,
// since that would tell the players about a hidden card and leave it where it was. It ends because
// an envelope only opens once, and a card only sets off its effects once in a chain.
pub fn resolve(
  definitions: Definitions,
  edit board: Board,
  player: PlayerId,
  effects: [Effect],
) -> List<Event> {
  proved require board.is_sorted_out(definitions)
  claim is_lawful(definitions, old board, board, result, answered: 0)

  var pending = effects.reversed()
  var drawn = Set<CardId>(), events = List<Event>()
  while pending.pop() is some(effect) {
    invariant is_lawful(definitions, old board, board, events, answered: 0)

    match effect {
      :draw(deck) => if board.cards_in(:deck(deck)).first() is some(card) {
        board.put(card, :hand(player))
        events.push(:drew(player, card))
        face = definitions.cards[card].face
        if not drawn.has(card) {
          drawn.add(card)
          ask(definitions, edit board, Choice { player, source: :card(card) })
          pending.append(face.effects.reversed())
        } else if not face.effects.is_empty() or not face.options.is_empty() {
          events.push(:effects_skipped(card))
        }
      } else {
        events.push(:ran_out(deck))
      }
      :open(envelope) => if not board.opened.has(envelope) {
        events.append(envelopes.open(definitions, edit board, player, envelope))
        ask(definitions, edit board, Choice { player, source: :letter(envelope) })
        pending.append(definitions.envelopes[envelope].face.effects.reversed())
      }
      :discard(card) => if board.spot(card).pile is :hand(_) {
        events.append(discard(definitions, edit board, card))
      }
      :destroy(card) => if board.spot(card).pile is not :destroyed {
        events.append(destroy(edit board, card))
      }
      :shuffle(deck) => events.append(shuffle(edit board, deck))
      :reshuffle(deck) => events.append(reshuffle(edit board, deck))
    }
  }

  events
}

fn ask(definitions: Definitions, edit board: Board, choice: Choice) {
  proved require is_shown(choice.source, board.seen, board.opened)

  if not definitions.face(choice.source).options.is_empty() { board.ask(choice) }
}

pub fn discard(definitions: Definitions, edit board: Board, card: CardId) -> List<Event> {
  proved require board.spot(card).pile is not :destroyed
  claim is_fair(old board, board, result)

  board.put(card, :discards(definitions.cards[card].deck))
  [:discarded(card)]
}

pub fn destroy(edit board: Board, card: CardId) -> List<Event> {
  proved require board.spot(card).pile is not :destroyed
  claim is_fair(old board, board, result)

  was_face_up = board.spot(card).is_face_up
  board.put(card, :destroyed)
  if was_face_up { [:destroyed(card)] } else { [:destroyed_face_down(card)] }
}

pub fn shuffle(edit board: Board, deck: DeckId) -> List<Event> {
  claim is_fair(old board, board, result)

  board.shuffle(deck)
  [:shuffled(deck)]
}

pub fn reshuffle(edit board: Board, deck: DeckId) -> List<Event> {
  claim is_fair(old board, board, result)

  board.shuffle_in(board.cards_in(:discards(deck)), deck)
  [:reshuffled(deck)]
}
