import ./helpers { a, ann, bo, deck, setup_of, three_cards }

// Ann has drawn the card a.
fn request(line: Str) -> Request {
  var campaign = Campaign.new(setup_of("{three_cards}\nenvelope Été: E"), [1])
  campaign.play(:draw(ann, deck, 1))
  parse(campaign, line)
}

expect request("draw bo d") == :move(:draw(bo, deck, 1))
expect request("  DRAW\tAnn D 2 ") == :move(:draw(ann, deck, 2))
expect request("peek d 3") == :move(:peek(deck, 3))
expect request("give a bo") == :move(:give(a, bo))
expect request("return a bottom") == :move(:put_back(a, :bottom))
expect request("open bo ÉTÉ") == :move(:open(bo, EnvelopeId(0)))
expect request("card a") == :look(:card(a))

expect request(each("", "dance")) fails :unknown_verb
expect request("undo 2") fails :usage(:undo)
expect request("return a middle") fails :usage(:put_back)
expect request("peek d {each("0", "-1", "x", "99999999999999999999")}") fails :bad_count
expect request("draw cy d") fails :unknown_player
expect request("shuffle e") fails :unknown_deck
expect request("open ann d") fails :unknown_envelope

test "a card that hasn't been seen can't be told from one that doesn't exist" {
  expect request("{each("card", "discard", "destroy")} {each("b", "zebra")}") fails :unseen_card
}

test "every verb in the help is understood as it's written there" {
  verb = each(Verb.all)
  var line = "{verb.word} {verb.operands}"
  examples: List<(Str, Str)> = [
    ("PLAYER", "bo"),
    ("DECK", "d"),
    ("[COUNT]", "2"),
    ("CARD", "a"),
    ("ENVELOPE", "été"),
    ("|bottom", ""),
  ]
  for (operand, example) in examples { line = line.replace(operand, example) }
  expect (request(line) is :quit) == (verb is :quit)
}
