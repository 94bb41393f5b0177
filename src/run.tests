import ./fixtures { buried_spot }

test "a fire that was out is no longer out once live fire is joined to it" {
  spots = [buried_spot("A", 0)]
  var outcome = Outcome { out_since: [3] }
  outcome.observe(5, Fire.new([buried_spot("B", 6)]), spots, jobs: [])
  expect outcome.out_since[0] is none
}
