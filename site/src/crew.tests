test "a weave shows who took each letter, and where the words begin" {
  stitches = weave(["oil", "air", "water"], ["waiter", "boil"])
  expect stitches.map(stitch => stitch.takers.map(taker => copy taker.name).join("+"))
    == ["gus", "dot+gus", "dot", "gus", "gus", "dot+gus", "", "mo", "mo", "mo"]
  expect stitches.filter(stitch => stitch.starts_word).map(stitch => stitch.letter) == ['w', 'b']
}
