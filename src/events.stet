// What the players are told about a move. The history saves these.
import bytes { Bytes }
import ./board { Board, End }
import ./definitions { CardId, DeckId, EnvelopeId, OptionId }
import ./setup { PlayerId }

// Something that the players are told. A move has one or more.
pub type Event =
  | drew(PlayerId, CardId)
  | peeked(CardId)
  | discarded(CardId)
  | destroyed(CardId)
  | received(PlayerId, CardId)
  | put_back(CardId, End)
  | shuffled(DeckId)
  | reshuffled(DeckId)
  | opened(PlayerId, EnvelopeId)
  | found_in_envelope(PlayerId, CardId)
  | added(DeckId, count: Size)   // These were in the envelope too, and haven't been shown.
  | destroyed_face_down(CardId)  // Only an effect does this, and it shows the card.
  | ran_out(DeckId)
  | effects_skipped(CardId)
  | chose(PlayerId, OptionId)
  | found_by_search(PlayerId, CardId)
  | missed(PlayerId, DeckId, name: Text)
  | missed_in_old_save(DeckId)  // No move reports this now. Earlier builds didn't keep the name.

// Saves still know these cases by their first names.
pub Event is Bytes {
  found_in_envelope as "found"
  destroyed_face_down as "lost"
  found_by_search as "searched_out"
  missed_in_old_save as "searched_in_vain"
}

// The card that the event tells the players about.
pub spec fn Event.card(self) -> CardId? {
  match self {
    :drew(_, card) | :received(_, card) | :found_in_envelope(_, card) | :put_back(card, _) => card
    :peeked(card) | :discarded(card) | :destroyed(card) | :destroyed_face_down(card) => card
    :effects_skipped(card) | :found_by_search(_, card) => card
    :shuffled(_) | :reshuffled(_) | :opened(_, _) | :added(_, _) | :ran_out(_) => none
    :missed_in_old_save(_) | :missed(_, _, _) => none
    :chose(_, _) => none  // It names its card, but doesn't say where that is.
  }
}

// The event names no card that was face down on this board, opens no envelope, shows no new
// outcome, and rules no card out of a deck.
pub spec fn Event.is_old_news(self, board: Board) -> Bool {
  self is not :opened(_, _) | :missed_in_old_save(_) | :missed(_, _, _)
    and (if self is :chose(_, option) { board.chosen.has(option) })
    and if @card() is some(card) { board.has(card) and board.spot(card).is_face_up }
}

// The event names only what the players have been shown, so it's safe to tell again.
pub spec fn Event.is_public(self, board: Board) -> Bool {
  (if @card() is some(card) { board.seen.has(card) })
    and (if self is :chose(_, option) { board.chosen.has(option) })
    and if self is :opened(_, envelope) { board.opened.has(envelope) }
}
