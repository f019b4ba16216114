import ./scene { Example }

test "each result is compared with the latest of a different scene" (examples: List<Example>) {
  var results = Results.new()
  for k, example in examples {
    other = examples[..k].last_where(earlier => earlier != example)
    expect results.note(example.scene(), Int(example)) == other.map(found => Int(found))
  }
}
