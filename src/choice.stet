// Choosing one of a service's targets: by priority tier, and then by weight.
import ./avoid { Avoided }
import ./target { Target }

// SPEC.md's range of draws: the tier's total weight, plus its count of zero-weight targets.
spec fn range_of(tier: [Target]) -> Int {
  tier.sum(target => target.weight) + tier.count(target => target.weight == 0)
}

// Returns one of a service's live targets, or none if its lowest tier has none that isn't avoided.
// An avoided target is still live, so avoiding a whole tier doesn't open the next.
pub fn choose(live: [Target], avoided: Avoided) -> Target? {
  claim (result is none) == every target in live {
    avoided.has(target) or any other in live { other.priority < target.priority }
  }

  // Nobody is sent to a target that they asked to avoid.
  claim if result is some(chosen) { not avoided.has(chosen) }

  // Nobody is sent to a target that isn't live, or to a standby while a better one is.
  claim if result is some(chosen) {
    live.has(chosen) and every other in live { chosen.priority <= other.priority }
  }

  // There's one draw, over the whole range of what's left of the lowest tier, and it alone decides.
  claim Random.below.calls.size <= 1
  claim if result is some(chosen) {
    tier = lowest_tier(live).filter(target => not avoided.has(target))
    any Random.below(range) returned draw {
      range == range_of(tier) and chosen == tier[position_for(tier, draw)]
    }
  }

  var tier = lowest_tier(live)
  tier.retain(target => not avoided.has(target))
  if tier.is_empty() { return none }
  tier[position_for(tier, Random.below(draw_count(tier)))]
}

fn lowest_tier(live: [Target]) -> List<Target> {
  claim result == live.filter(target => live.all(other => target.priority <= other.priority))

  best = live.min_by(target => target.priority) else return []
  live.filter(target => target.priority == best.priority)
}

fn draws_for(target: Target) -> Int { max(target.weight, 1) }

fn draw_count(tier: [Target]) -> Int {
  claim result == range_of(tier)

  tier.sum(draws_for)
}

// Each target has a run of consecutive draws, which follows those of the targets before it.
spec fn is_draw_for(tier: [Target], at: Int, draw: Int) -> Bool {
  range_of(tier[..at]) <= draw < range_of(tier[..at + 1])
}

// Returns the position of the target that `draw` chooses.
fn position_for(tier: [Target], draw: Int) -> Int {
  proved require 0 <= draw < range_of(tier)
  claim never panics
  claim 0 <= result < tier.size
  claim every at in 0..tier.size { (result == at) == is_draw_for(tier, at, draw) }

  var at = 0, left = draw
  while left >= draws_for(tier[at]) {
    invariant 0 <= at < tier.size and 0 <= left and left == draw - range_of(tier[..at])

    left -= draws_for(tier[at])
    at += 1
  }

  at
}

// Over the whole range, a target is chosen for as many draws as its weight, or for one if that's 0.
pub proof fn each_target_gets_its_share(tier: [Target], at: Int) {
  require 0 <= at < tier.size

  claim range_list(0, range_of(tier)).count(draw => is_draw_for(tier, at, draw))
    == if tier[at].weight > 0 { tier[at].weight } else { 1 }

  (from, to) = (range_of(tier[..at]), range_of(tier[..at + 1]))
  run_size(from, to, range_of(tier))
}

// Counts the draws below `range` that fall in one run.
proof fn run_size(from: Int, to: Int, range: Int) {
  require 0 <= from <= to, 0 <= range

  claim range_list(0, range).count(draw => from <= draw < to) == min(to, range) - min(from, range)

  if range > 0 { run_size(from, to, range - 1) }
}
