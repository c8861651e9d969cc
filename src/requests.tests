import random
import ./games { line_for, random_move, random_setup }
import ./helpers { a, ann, bo, campaign_of, deck, three_cards }

// Ann has drawn the card a.
fn request(line: Str) -> Request {
  var campaign = campaign_of("{three_cards}\nenvelope Été: E")
  campaign.play(:draw(ann, deck, 1))
  parse(campaign, line)
}

expect request("draw bo d") == :move(:draw(bo, deck, 1))
expect request("  DRAW\tAnn D 2 ") == :move(:draw(ann, deck, 2))
expect request("peek d 3") == :move(:peek(deck, 3))
expect request("give a bo") == :move(:give(a, bo))
expect request("return a bottom") == :move(:put_back(a, :bottom))
expect request("open bo ÉTÉ") == :move(:open(bo, EnvelopeId(0)))
expect request("card a") == :look(:card(a))
expect request("peek d") == :move(:peek(deck, 1))
expect request("discard a") == :move(:discard(a))
expect request("destroy a") == :move(:destroy(a))
expect request("return a top") == :move(:put_back(a, :top))
expect request("shuffle d") == :move(:shuffle(deck))
expect request("reshuffle d") == :move(:reshuffle(deck))
expect request("choose SWIM") == :move(:choose("swim"))
expect request("Search BO D A") == :move(:search(bo, deck, "a"))
expect request("search bo d zebra") == :move(:search(bo, deck, "zebra"))

expect request("search bo d {each("[a]", "\u{a0}[a]", "[a\u{a0}]")}")
  == :move(:search(bo, deck, "a"))

expect request("search bo d [[a]]") == :move(:search(bo, deck, "[a]"))
expect request("choose [a]") == :move(:choose("[a]"))
expect request("undo") == :undo
expect request(" OK ") == :confirm
expect request("table") == :look(:overview)
expect request("envelope été") == :look(:envelope(EnvelopeId(0)))
expect request("seen") == :look(:seen)
expect request("history") == :look(:history)
expect request("help") == :look(:help)

// A command's own words may be in any case, but another kind of space doesn't end one.
expect request("RETURN a Top") == :move(:put_back(a, :top))
expect request("\u{a0}shuf\u{fb02}e d\u{a0}") == :move(:shuffle(deck))
expect request("shuffle\u{a0} d") fails :unknown_verb
expect request(each("return a \u{a0}top", "return zebra middle")) fails :usage(:put_back)

expect request("ok then") fails :usage(:confirm)
expect request("draw {each("an", "anna")} d") fails :unknown_player

expect request(each("", "dance")) fails :unknown_verb
expect request(each("choose", "choose a b")) fails :usage(:choose)
expect request(each("search", "search bo d", "search bo d a b")) fails :usage(:search)
expect request("undo 2") fails :usage(:undo)
expect request("return a middle") fails :usage(:put_back)
expect request("peek d {each("0", "-1", "x", "99999999999999999999")}") fails :bad_count
expect request(each("draw cy d", "search cy d a")) fails :unknown_player
expect request(each("shuffle e", "search bo e a")) fails :unknown_deck
expect request("open ann d") fails :unknown_envelope
expect request("card {each("[a", "a]", "[[a]]", "[]", "[b]")}") fails :unseen_card

test "a card that hasn't been seen can't be told from one that doesn't exist" {
  expect request("{each("card", "discard", "destroy")} {each("b", "zebra")}") fails :unseen_card
}

test "any move can be typed" (seed: u32) {
  var rng = random.new(seed)
  var campaign = Campaign.new(random_setup(edit rng), [1])
  for _ in 0..40 {
    move = random_move(edit rng, campaign.board)
    expect parse(campaign, line_for(campaign.setup, move)) == :move(move)
    campaign.play(move) catch _ {}
  }
}

test "every verb in the help is understood as it's written there" {
  verb = each(Verb.all)
  var line = "{verb.word} {verb.operands}"
  examples: List<(Str, Str)> = [
    ("PLAYER", "bo"),
    ("DECK", "d"),
    ("[COUNT]", "2"),
    ("CARD", "a"),
    ("ENVELOPE", "été"),
    ("|bottom", ""),
  ]
  for (operand, example) in examples { line = line.replace(operand, example) }
  expect (request(line) is :quit) == (verb is :quit)
}
