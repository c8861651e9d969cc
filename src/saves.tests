import ./helpers { a, ann, campaign_of, deck, three_cards }

fn played() -> Campaign {
  var campaign = campaign_of(three_cards)
  campaign.play(:draw(ann, deck, 2))
  campaign.play(:discard(a))
  campaign
}

expect decode(encode(played())) == played()

test "a save with any bit flipped, or cut short anywhere, is refused" {
  contents = encode(played())
  for at in 0..contents.size {
    expect decode(contents[..at]) is none
    for bit in 0..8 {
      var damaged = copy contents
      damaged[at] ^= u8(1 << bit)
      expect decode(damaged) is none
    }
  }
}
