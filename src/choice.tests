fn with_weights(weights: [target.Weight], priority: target.Priority = 0) -> List<Target> {
  weights.map(weight => Target { service: "web", host: "h", port: 80, priority, weight })
}

// Returns how many of the tier's draws choose each of its targets.
fn shares(weights: [target.Weight]) -> List<Int> {
  tier = with_weights(weights)
  var counts = List.filled(tier.size, 0)
  for draw in 0..draw_count(tier) { counts[position_for(tier, draw)] += 1 }
  counts
}

expect shares([3, 0, 1, 0]) == [3, 1, 1, 1]
expect shares([0, 0, 0]) == [1, 1, 1]
expect shares([0, 65_535, 0]) == [1, 65_535, 1]

expect choose([], Avoided.parse("")) is none

test "a zero-weight target is chosen over any weight in a later tier" {
  live = with_weights([65_535], 2) + with_weights([0], 1) + with_weights([65_535], 65_535)
  expect choose(live, Avoided.parse("")) == live[1]
}

// Returns the host that each draw chooses, over the whole range that `choose` asks for.
fn hosts_by_draw(live: [Target], written: Str) -> List<Text> {
  avoided = Avoided.parse(written)
  _ = choose(live, avoided)
  range = Random.below.calls.last()?.args.n else return []
  List.filled_by(range, draw => {
    Random.below.answer_next(draw)
    choose(live, avoided)?.host else panic("every draw chooses a target")
  })
}

test "an avoided target takes no draws, and the others keep theirs" {
  weights: [(Str, target.Weight)] = [("a", 50), ("b", 3), ("c", 0), ("d", 1)]
  live =
    weights.map(((host, weight)) => Target { service: "web", host, port: 1, priority: 0, weight })
  expect hosts_by_draw(live, "a:1") == ["b", "b", "b", "c", "d"]
  expect hosts_by_draw(live, "a:1,b:1") == ["c", "d"]
}
