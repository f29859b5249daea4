import gzip
import sql
import tasks
import server/scenarios { Checkpoint, Reply, anonymous, checkpoint, set_peer, wait }
import ./scenes { add_web, by_hand, with_server }

with scenarios

test "the listing has every target, sorted by service, host and port" {
  with_server(() => {
    expect anonymous().get("/zone").body == `{"version":0,"targets":[]}`

    by_hand("""
      insert into target (service, host, port, priority, weight) values
        ('web', 'b', 80, 1, 0), ('web', 'a', 443, 2, 3), ('web', 'a', 80, 4, 5), ('db', 'z', 1, 6, 7)
      """)

    expect anonymous().get("/zone").body
      == `{"version":1,"targets":[`
        + `{"service":"db","host":"z","port":1,"priority":6,"weight":7},`
        + `{"service":"web","host":"a","port":80,"priority":4,"weight":5},`
        + `{"service":"web","host":"a","port":443,"priority":2,"weight":3},`
        + `{"service":"web","host":"b","port":80,"priority":1,"weight":0}]}`
  })
}

test "every kind of write makes a new version, even by hand" {
  with_server(() => {
    edits: List<Sql> = [
      add_web,
      "update target set weight = 9",
      "delete from target",
      add_web,
      "truncate target",
    ]
    for done, statement in edits {
      by_hand(statement)
      listing = anonymous().get("/zone")
      expect listing.int_at("version") == done + 1
      expect listing.int_at("targets.size") == [1, 1, 0, 1, 0][done]
    }
  })
}

test "a resolver that has the latest listing gets 304 until it changes" {
  with_server(() => {
    resolver = anonymous().with_header("if-none-match", anonymous().get("/zone").header("etag"))
    expect resolver.get("/zone").status() == 304
    by_hand(add_web)
    expect resolver.get("/zone").int_at("targets.size") == 1
  })
}

// A poll reads the edition, and then its build waits for the targets.
test "a listing matches its version when a change commits during its build" {
  with_server([add_web], () => {
    change: Sql = each(
      "insert into target (service, host, port, priority, weight) values ('web', 'b', 80, 1, 2)",
      "update target set weight = 9",
      "delete from target",
      "truncate target",
    )

    during = scenes.interrupt("target", change, () => scenes.listing().body)
    after = scenes.listing()
    expect after.int_at("version") == 2
    before =
      `{"version":1,"targets":[{"service":"web","host":"a","port":80,"priority":1,"weight":2}]}`
    expect during == before or during == after.body
  })
}

// Postgres hides a rewritten table's rows from older snapshots, and a rewrite makes no new version.
test "a listing is whole when a migration rewrites the table during its build" {
  with_server([add_web], () => {
    rewrite: Sql = "alter table target add column salt float8 default random()"
    expect scenes.interrupt("target", rewrite, () => scenes.listing()).int_at("targets.size") == 1
    expect scenes.listing().int_at("targets.size") == 1
  })
}

// ## Compressing once

// This is enough for the listing to be worth compressing.
const fifty_targets: Sql = """
  insert into target (service, host, port, priority, weight)
  select 'bulk', 'host-' || n, 80, 0, n from generate_series(1, 50) n
  """

fn poll(encoding: Str) -> Reply {
  anonymous().with_header("accept-encoding", encoding).get("/zone")
}

fn count_builds(since: Checkpoint) -> Int {
  since.log_lines().count(line => line.contains("built the listing"))
}

test "each resolver gets the copy that it accepts" {
  with_server([fifty_targets], () => {
    (plain, packed) = (poll("identity"), poll("gzip"))
    expect plain.int_at("targets.size") == 50
    expect packed.header("content-encoding") == "gzip"
    expect packed.header("vary").contains("accept-encoding")
    expect gzip.decompress(packed.bytes(), max_output: 100_000) == plain.bytes()
  })
}

test "resolvers that poll at once share one build for each change" {
  with_server([fifty_targets], () => {
    since = checkpoint()
    for version in 1..=3 {
      for _ in 0..2 {
        replies = tasks.map_index(20, n => poll(if n % 2 == 0 { "identity" } else { "gzip" }))
        expect replies.all(reply => reply.header("etag") == replies[0].header("etag"))
        expect replies[0].int_at("version") == version
      }

      expect count_builds(since) == version
      by_hand("update target set weight = weight + 1")
    }
  })
}

// This stands in for a change that commits during a build, while a lock on the targets holds it up.
fn advance_edition() {
  by_hand("update zone set version = version + 1, stamp = gen_random_uuid()")
}

fn poll_after(delay: Duration) -> Int {
  wait(delay)
  poll("identity").int_at("version")
}

test "a poll that follows a change doesn't share a build that began before it" {
  with_server([add_web], () => {
    (_, early, late) = tasks.all(
      () => scenes.leave_open(["lock table target"], () => wait(2s)),
      () => poll_after(500ms),
      () => {
        wait(1s)
        advance_edition()
        poll_after(0s)
      },
    )

    expect (early, late) == (1, 2)
  })
}

// The database is slow, so that the zone changes again during each build.
test "polls that waited for a build share the next one, even if the zone keeps changing" {
  with_server([add_web], () => {
    // This connects, so that the first poll below has begun its build before the second arrives.
    _ = poll("identity")
    advance_edition()

    since = checkpoint()
    set_peer("sql", :slow(50ms))
    (_, _, versions) = tasks.all(
      () => scenes.leave_open(["lock table target"], () => wait(2500ms)),
      () => {
        for _ in 0..30 { advance_edition() }
      },
      () => tasks.map_index(6, n => poll_after(500ms + 300ms * n)),
    )

    expect count_builds(since) == 2
    expect versions[1..].all(version => version == versions[1]) and versions[1] > versions[0]
  })
}

test "a version number that's used again after a restore doesn't bring back the old listing" {
  with_server([add_web], () => {
    before = poll("identity")
    by_hand("update zone set version = 0")
    by_hand("update target set weight = 9")

    after = anonymous().with_header("if-none-match", before.header("etag")).get("/zone")
    expect after.int_at("version") == before.int_at("version")
    expect after.int_at("targets.0.weight") == 9
  })
}

test "the kept listing isn't served while the database can't vouch for it" {
  with_server([add_web], () => {
    expect poll("identity").status() == 200
    set_peer("sql", :down)
    expect poll("identity").status() == 503
    set_peer("sql", :ok)
    expect scenarios.becomes_true(1m, () => poll("identity").status() == 200)
  })
}

// ## Which listing suits a poll

fn edition(version: Int, stamp: Str = "a") -> Edition { Edition { version, stamp } }

fn listing_of(version: Int, begun_at: MonotonicTime) -> Frozen<Listing> {
  Frozen.of(Listing {
    edition: edition(version),
    begun_at,
    reply: Precompressed(http.json(200, "[]")),
  })
}

test "a kept listing suits a poll that saw its edition, or that arrived before it was begun" {
  begun_at = now()
  var cache = Cache.new()
  expect cache.fresh(edition(5), begun_at) is none

  cache.keep(listing_of(5, begun_at))
  for arrived_at in [begun_at, begun_at + 1us, begun_at + 24h] {
    expect cache.fresh(edition(5), arrived_at)?.edition == edition(5)
    for other in [edition(4), edition(6), edition(5, "restored")] {
      expect cache.fresh(other, arrived_at) is none
    }
  }

  for seen in [edition(4), edition(5), edition(6), edition(5, "restored")] {
    expect cache.fresh(seen, begun_at - 1us)?.edition == edition(5)
  }
}

test "the cache keeps the last listing, even if a restore has lowered the version" {
  var cache = Cache.new()
  for version in [5, 2] { cache.keep(listing_of(version, now())) }
  expect cache.fresh(edition(2), now()) is not none and cache.fresh(edition(5), now()) is none
}
