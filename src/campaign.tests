import ./helpers { a, ann, b, bo, deck, setup_of, three_cards }

fn new_campaign(file: Str = three_cards) -> Campaign { Campaign.new(setup_of(file), [1]) }

test "undo goes back to the last revelation, and stops there" {
  var campaign = new_campaign()
  expect campaign.undo() fails :no_moves
  campaign.play(:draw(ann, deck, 2))
  at_revelation = copy campaign
  campaign.play(:give(a, bo))
  campaign.play(:destroy(b))
  campaign.play(:shuffle(deck))
  expect campaign.undo().events == [:shuffled(deck)]
  expect campaign.undo().events == [:destroyed(b)]
  expect campaign.undo().events == [:received(bo, a)]
  expect campaign.undo() fails :revealed
  expect campaign == at_revelation
}

test "drawing a card that's known to be on top can be undone" {
  var campaign = new_campaign()
  campaign.play(:peek(deck, 1))
  campaign.play(:draw(ann, deck, 1))
  expect campaign.undo().events == [:drew(ann, a)]
}

test "drawing a known card can't be undone if its consequences reveal something" {
  var campaign = new_campaign("deck d in order\ncard a: A\nthen draw d\ncard b: B")
  campaign.play(:peek(deck, 1))
  campaign.play(:draw(ann, deck, 1))
  expect campaign.undo() fails :revealed
}

test "drawing from a shuffled deck can't be undone, even if every card has been seen" {
  var campaign = new_campaign()
  campaign.play(:peek(deck, 3))
  campaign.play(:shuffle(deck))
  campaign.play(:draw(ann, deck, 1))
  expect campaign.undo() fails :revealed
}

test "a card that's shown and hidden again in one move is still a revelation" {
  var campaign = new_campaign(
    "deck d\ncard a: A\nthen discard this\nthen reshuffle d\ncard b: B\nthen discard this\nthen reshuffle d"
  )
  campaign.play(:peek(deck, 2))
  campaign.play(:shuffle(deck))
  campaign.play(:draw(ann, deck, 1))
  expect campaign.undo() fails :revealed
}

test "a shuffle that's taken back comes out the same the next time" {
  var campaign = new_campaign()
  campaign.play(:shuffle(deck))
  shuffled = copy campaign
  _ = campaign.undo()
  campaign.play(:shuffle(deck))
  expect campaign == shuffled
}
