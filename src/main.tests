// Tests of the whole server, with several callers at once.
import json { Json }
import tasks
import server/scenarios { Reply, TestClient, anonymous, checkpoint, kill, start }
import ./scenes { listing, with_server }

with scenarios

// ## Listings and resolutions while targets change

// A change that the server confirmed. A weight of none is a deregistration.
data Change { version: Int, host: Text, weight: Int? }

data Entry is Json { host: Text, weight: Int }
data Seen is Json { version: Int, targets: List<Entry> }

// Works out what a listing has to show, from the confirmed changes alone.
fn model_at(version: Int, changes: [Change]) -> List<Entry> {
  var weights = Map<Text, Int>()
  for change in changes.sorted_by(each => each.version) {
    if change.version > version { break }
    match change.weight {
      some(weight) => weights[change.host] = weight
      none => _ = weights.swap_remove(change.host)
    }
  }

  weights.map((host, weight) => Entry { host, weight }).sorted_by(entry => entry.host[..])
}

// Registers, reweighs and deregisters a target, and checks that each change shows at once.
fn churn(operator: TestClient, host: Str, weights: [Int?]) -> List<Change> {
  weights.map(weight => {
    reply = match weight {
      some(n) => scenes.register(operator, "web", "{host}/80", weight: n)
      none => scenes.deregister(operator, "web", "{host}/80")
    }

    version = reply.int_at("version")
    expect listing().int_at("version") >= version
    if weight is none { expect scenes.resolve("web") != host }
    Change { version, host, weight }
  })
}

fn watch(polls: Int) -> List<Seen> {
  seen = List.filled_by(polls, _ => listing().body).map(body => json.decode<Seen>(body))
  expect seen.map(each => each.version).is_sorted()
  seen
}

fn race(operator: TestClient, callers: Int, weights: [Int?]) {
  since = checkpoint()
  (churned, watched) = tasks.all(
    () => tasks.map_index(callers, n => churn(operator, "host-{n}", weights)),
    () => tasks.map_index(callers, _ => watch(3 * weights.size)),
  )

  changes = churned.flat_map(each => copy each)
  expect changes.map(change => change.version).sorted() == List.filled_by(changes.size, n => n + 1)
  for seen in watched.flat_map(each => copy each) + watch(1) {
    expect seen.targets == model_at(seen.version, changes)
  }

  builds = since.log_lines().filter_map(line => line.cut_text("built the listing").1)
  expect not builds.is_empty() and Set.of(builds).size == builds.size
}

test "under racing changes, each listing matches its version, and none is built twice" {
  with_server(() => race(scenes.log_in("admin"), 4, [5, 0, none, 7, none, 2]))
}

test "targets and their version outlast a restart" {
  with_server(() => {
    admin = scenes.log_in("admin")
    _ = scenes.register(admin, "web", "a/80")
    before = listing()
    kill()
    start([])
    expect listing().body == before.body and listing().header("etag") == before.header("etag")
    expect scenes.deregister(admin, "web", "a/80").int_at("version") == 2
  })
}

// ## Failures

test "whatever fails, a listing matches its version, and a deregistered target stays gone" {
  set_time_limit(5m)
  with_server([scenes.add_web], () => {
    admin = scenes.log_in("admin")
    (removal, during) = simulate(() => {
      tasks.all(() => scenes.deregister(admin, "web", "a/80"), () => listing())
    })

    // A failed build mustn't keep later polls out.
    expect scenarios.becomes_true(1m, () => listing().end is :status(200))
    after = listing()
    for reply in [during, after] {
      if reply.end is :status(200) {
        expect [(1, 1), (2, 0)].has((reply.int_at("version"), reply.int_at("targets.size")))
      }
    }

    is_gone = after.int_at("version") == 2
    expect is_gone or removal.end is not :status(200)
    expect (scenes.resolve("web") is none) == is_gone
  })
}
