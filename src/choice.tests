fn with_weights(weights: [target.Weight], priority: target.Priority = 0) -> List<Target> {
  weights.map(weight => Target { service: "web", host: "h", port: 80, priority, weight })
}

// Returns how many of the tier's draws choose each of its targets.
fn shares(weights: [target.Weight]) -> List<Int> {
  tier = with_weights(weights)
  var counts = List.filled(tier.size, 0)
  for draw in 0..draw_count(tier) { counts[position_for(tier, draw)] += 1 }
  counts
}

expect shares([3, 0, 1, 0]) == [3, 1, 1, 1]
expect shares([0, 0, 0]) == [1, 1, 1]
expect shares([0, 65_535, 0]) == [1, 65_535, 1]

expect choose([]) is none

test "a zero-weight target is chosen over any weight in a later tier" {
  live = with_weights([65_535], 2) + with_weights([0], 1) + with_weights([65_535], 65_535)
  expect choose(live) == live[1]
}
