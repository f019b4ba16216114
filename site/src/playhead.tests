import ./rules/reeling { reelable }

fn play(edit playhead: Playhead, seconds: Int, phase: Phase, may_hurry: Bool = true) {
  for _ in 0..seconds * 10 { playhead.advance(0.1, phase, may_hurry) }
}

test "it speeds up, slows down for the first eights, and gets to the end in under three minutes" {
  var playhead = Playhead.at(0)
  play(edit playhead, 18, :rigging)
  expect playhead.pace() == 500_000 and 5_000_000 < playhead.along < 6_000_000
  play(edit playhead, 1, :spinning)
  expect playhead.pace() < 31_000
  play(edit playhead, 140, :spinning)
  expect playhead.along == supply
}

test "when it's told not to hurry, it keeps to 26 mm a second" {
  var playhead = Playhead.at(1000)
  play(edit playhead, 100, :spinning, may_hurry: false)
  expect playhead.along == 2_601_000
}

test "the scrubber runs from the thread's beginning to its end, and stays on the notch it's put at" {
  expect [0, 500, notches].map(silk_at_notch) == [0, 75_000_000, supply]
  for notch in 1..=notches { expect notch_of(silk_at_notch(notch)) == notch }
}

test "reeling is slow at first, and takes 45 seconds" {
  var playhead = Playhead.at(0)
  play(edit playhead, 3, :reeling)
  expect playhead.along < 150_000
  play(edit playhead, 42, :reeling)
  expect playhead.along >= reelable
}

test "while reeling, the scrubber stays on each notch as far as the first that's past 570 m" {
  for notch in 1..=notches {
    expect notch_of(min(silk_at_notch(notch), reelable), end: reelable) == min(notch, 984)
  }
}
