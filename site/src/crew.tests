test "a weave shows who took each letter, and where the words begin" {
  stitches = weave(["oil", "air", "water"], ["waiter", "boil"])
  expect stitches.map(stitch => stitch.takers.map(taker => copy taker.name).join("+"))
    == ["gus", "dot+gus", "dot", "gus", "gus", "dot+gus", "", "mo", "mo", "mo"]
  expect stitches.filter(stitch => stitch.starts_word).map(stitch => stitch.letter) == ['w', 'b']
}

test "a double letter takes two stitches" {
  stitches = weave(["fan", "air", "mirror"], ["fan", "mirror"])
  expect stitches.map(stitch => stitch.takers.map(taker => copy taker.name).join("+"))
    == ["mo", "mo+dot", "mo", "gus", "dot+gus", "dot+gus", "gus", "gus", "gus"]
}

test "a stitch starts a word just where the phrase does" (phrase: List<Text>) {
  var letters = List<u8>()
  for stitch in weave(["oil", "air", "water"], phrase) {
    if stitch.starts_word { letters.push(' ') }
    letters.push(stitch.letter)
  }

  expect letters == phrase.filter(word => word != "").map(word => " {word}").join("").bytes
}
