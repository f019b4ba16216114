fn play(edit playhead: Playhead, seconds: Int, is_spinning: Bool, may_hurry: Bool = true) {
  for _ in 0..seconds * 10 { playhead.advance(0.1, is_spinning, may_hurry) }
}

test "it speeds up, slows down for the first eights, and gets to the end in under three minutes" {
  var playhead = Playhead.at(0)
  play(edit playhead, 18, false)
  expect playhead.pace() == 500_000 and 5_000_000 < playhead.spent < 6_000_000
  play(edit playhead, 1, true)
  expect playhead.pace() < 31_000
  play(edit playhead, 140, true)
  expect playhead.spent == supply
}

test "when it's told not to hurry, it keeps to 26 mm a second" {
  var playhead = Playhead.at(1000)
  play(edit playhead, 100, true, may_hurry: false)
  expect playhead.spent == 2_601_000
}

test "the scrubber runs from the thread's beginning to its end, and stays on the notch it's put at" {
  expect [0, 500, notches].map(silk_at_notch) == [0, 75_000_000, supply]
  for notch in 1..=notches { expect notch_of(silk_at_notch(notch)) == notch }
}
