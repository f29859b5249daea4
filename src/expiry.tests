import sql
import tasks
import server/scenarios { Checkpoint, anonymous, checkpoint, wait }
import ./scenes { hosts_at, lease, leases_of, listing, register, renew, resolve, with_fleet }

with scenarios

fn expiries(since: Checkpoint) -> List<Text> {
  since.log_lines().filter(line => line.contains("expired"))
}

test "a quiet machine's target expires, the next tier takes over, and its address is free" {
  with_fleet(fleet => {
    _ = lease(fleet.one, "a/1", 3)
    expect register(fleet.two, "web", "b/1", priority: 1).int_at("version") == 2
    resolver = anonymous().with_header("if-none-match", listing().header("etag"))

    since = checkpoint()
    for _ in 0..10 {
      wait(1s)
      expect renew(fleet.one).json_at("targets")
        == `[{"service":"web","host":"a","port":1,"priority":0,"weight":1,"lease":3}]`
      expect resolve("web") == "a" and resolver.get("/zone").status() == 304
    }

    expect not since.was_logged("built the listing")
    wait(2s)
    expect resolve("web") == "a"
    wait(4s)
    expect resolve("web") == "b" and hosts_at(3) == ["b"]
    expect expiries(since).size == 1
    expect since.was_logged("lease expired: service web host a port 1 machine one")

    expect renew(fleet.one).body == `{"targets":[]}`
    expect register(fleet.two, "web", "a/1").int_at("version") == 4
    wait(6s)
    expect hosts_at(4) == ["a", "b"]
  })
}

test "a lease ends on time, whenever it began and whatever started it afresh" {
  with_fleet(fleet => {
    wait(each(0ms, 125ms, 250ms, 375ms))
    is_renewed = each(false, true)
    _ = lease(fleet.one, "a/1", 2)
    wait(1900ms)
    _ = if is_renewed { renew(fleet.one) } else { lease(fleet.one, "a/1", 2) }
    wait(1950ms)
    expect hosts_at(1) == ["a"]
    wait(1s)
    expect hosts_at(2) == []
  })
}

test "neither a retry, another machine's renewal nor an operator keeps a target alive" {
  with_fleet(fleet => {
    retrying = fleet.one.with_header("idempotency-key", "k")
    expect lease(retrying, "a/1", 4).int_at("version") == 1
    for second in 1..=6 {
      wait(1s)
      expect lease(retrying, "a/1", 4).int_at("version") == 1
      expect renew(fleet.two).status() == 200
      expect fleet.admin.get("/machines/one/targets").status() == 200
      if second == 3 {
        expect register(fleet.admin, "web", "a/1", weight: 9).int_at("version") == 2
      }
    }

    wait(500ms)
    expect hosts_at(3) == []
    expect lease(retrying, "a/1", 4).int_at("version") == 1 and hosts_at(3) == []
  })
}

test "only the targets whose own leases have run out expire, and each is logged" {
  with_fleet(fleet => {
    since = checkpoint()
    _ = scenes.enroll(fleet.admin, "one", ["web", "mail"])
    for reply in [
      lease(fleet.one, "a/1", 2),
      lease(fleet.two, "b/1", 2),
      lease(fleet.one, "a/2", 60),
      register(fleet.one, "mail", "a/1"),
      register(fleet.one, "web", "c/1"),
    ] {
      expect reply.status() == 200
    }

    wait(4s)
    expect leases_of(fleet.admin, "one") == ["a", "a 56/60", "c"]
    expect leases_of(fleet.admin, "two") == [] and expiries(since).size == 2
    expect since.was_logged("host b port 1 machine two")
  })
}

test "an expiry frees a place in the limits" {
  with_fleet(fleet => {
    scenes.by_hand("""
      insert into target select 'web', 'h', n, 0, 1, id from generate_series(1, 999) n, machine
      where name = 'one'
      """)
    _ = lease(fleet.one, "a/1", 2)
    expect lease(fleet.one, "b/1", 2).status() == 409
    wait(4s)
    expect lease(fleet.one, "b/1", 2).status() == 200
  })
}

// ## Behind an unfinished change

// Each of these keeps an expiry from deleting the targets, and lets readers in.
const blockers: List<Sql> = [
  "update target set weight = 9 where host = 'a'",
  "delete from target",
  "select from target for update",
  "select from lease for update",
  "lock table target in share mode",
  "lock table lease in share mode",
  "lock table zone in share mode",
  "lock table zone, target, lease, machine, st_key in exclusive mode",
]

test "an expiry waits behind an unfinished change, and until then a renewal saves the target" {
  with_fleet(fleet => {
    _ = lease(fleet.one, "a/1", 3)
    _ = lease(fleet.two, "b/1", 3)
    since = checkpoint()
    scenes.leave_open([each(blockers)], () => {
      wait(8s)
      expect hosts_at(2) == ["a", "b"] and leases_of(fleet.admin, "one") == ["a 0/3"]
      expect renew(fleet.one.with_timeout(1s)).int_at("targets.size") == 1
    })

    wait(2s)
    expect hosts_at(3) == ["a"] and expiries(since).size == 1
  })
}

test "no version is made if every target that was due is saved while the expiry waits" {
  with_fleet(fleet => {
    _ = lease(fleet.one, "a/1", 3)
    scenes.leave_open([each(blockers)], () => {
      wait(5s)
      _ = renew(fleet.one)
    })

    wait(2s)
    expect hosts_at(1) == ["a"]
  })
}

test "a registration that waited gets its whole lease" {
  with_fleet(fleet => {
    _ = lease(fleet.one, "a/1", 60)
    _ = register(fleet.admin, "web", "a/1", weight: 2)
    (_, reply) = tasks.all(
      () => scenes.leave_open([each(blockers)], () => wait(6s)),
      () => {
        wait(1s)
        lease(fleet.one, "a/1", 3)
      },
    )

    wait(2900ms)
    expect reply.int_at("version") == 3 and hosts_at(3) == ["a"]
  })
}

test "an expiry that has waited for over a minute still follows at once" {
  set_time_limit(120s)
  with_fleet(fleet => {
    _ = lease(fleet.one, "a/1", 2)
    scenes.leave_open(["update target set weight = 9"], () => wait(70s))
    wait(2s)
    expect hosts_at(2) == []
  })
}

// ## Failures

test "whatever fails, a renewal that shows a target has saved it, and it later expires just once" {
  set_time_limit(5m)
  with_fleet(fleet => {
    since = checkpoint()
    _ = lease(fleet.one, "a/1", 4)
    wait(4s)
    sent_at = Clock.now()
    reply = simulate(() => renew(fleet.one))

    expect scenarios.becomes_true(
      1m,
      () => listing().end is :status(200) and resolve("web") is none,
    )
    if reply.end is :status(200) and reply.int_at("targets.size") == 1 {
      expect Clock.now() >= sent_at + 4s
    }

    wait(2s)
    expect hosts_at(2) == [] and expiries(since).size <= 1
  })
}
