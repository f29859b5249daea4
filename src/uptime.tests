import sql
import tasks
import server/scenarios { TestClient, becomes_true, kill, set_peer, start, wait }
import ./scenes { Fleet, hosts_at, lease, leases_of, renew, with_fleet }

with scenarios

// What someone might do to a table by hand. The last two are committed, and later undone.
type Meddling =
  | long_read
  | share_lock
  | exclusive_lock
  | full_lock
  | row_locks
  | truncation
  | reindex
  | reindex_behind_long_read
  | new_index
  | refused_writes
  | renaming

fn Meddling.around(self, table: Sql, meanwhile: fn()) {
  long_read: Sql = "select count(*) from {table}"
  reindex: Sql = "reindex table {table}"
  unfinished: Sql = match self {
    :long_read => long_read
    :share_lock => "lock table {table} in share mode"
    :exclusive_lock => "lock table {table} in exclusive mode"
    :full_lock => "lock table {table}"
    :row_locks => "select from {table} for update"
    :truncation => "truncate {table} cascade"
    :reindex => reindex
    :reindex_behind_long_read => return queue_behind(long_read, reindex, meanwhile)
    :new_index => "create index on {table} ((1))"
    :refused_writes => {
      scenes.by_hand("alter table {table} add constraint refuse check (false) not valid")
      meanwhile()
      return scenes.by_hand("alter table {table} drop constraint refuse")
    }
    :renaming => {
      scenarios.allow_wrong_statements()
      scenes.by_hand("alter table {table} rename to elsewhere")
      meanwhile()
      return scenes.by_hand("alter table elsewhere rename to {table}")
    }
  }

  scenes.leave_open([unfinished], meanwhile)
}

// Leaves `open` unfinished until `meanwhile` returns, with `waiting` queued behind it.
fn queue_behind(open: Sql, waiting: Sql, meanwhile: fn()) {
  _ = tasks.all(
    () => scenes.leave_open([open], () => {
      wait(20ms)
      meanwhile()
    }),
    () => {
      wait(10ms)
      scenes.leave_open([waiting], () => {})
    },
  )
}

type Outage = killed | stopped | database_down | database_silent | meddled(Meddling, Sql)

fn Outage.last(self, length: Duration) {
  match self {
    :killed | :stopped => {
      if self is :killed { kill() } else { scenarios.send_sigterm() }
      wait(length)
      start([])
    }
    :database_down | :database_silent => {
      set_peer("sql", if self is :database_down { :down } else { :stall })
      wait(length)
      set_peer("sql", :ok)
    }
    :meddled(meddling, table) => meddling.around(table, () => wait(length))
  }
}

fn lease_both(fleet: Fleet) {
  _ = lease(fleet.one, "a/1", 4)
  expect lease(fleet.two, "b/1", 4).int_at("version") == 2
}

test "every lease starts afresh after an outage, and then runs out as usual" {
  set_time_limit(120s)
  with_fleet(fleet => {
    lease_both(fleet)
    outage = each(
      Outage.killed,
      :stopped,
      :database_down,
      :database_silent,
      :meddled(:truncation, "target"),
      :meddled(:full_lock, "st_key"),
    )

    outage.last(each(5s, 10s))
    wait(2s)
    expect hosts_at(2) == ["a", "b"]
    for second in 2..7 {
      expect renew(fleet.one).int_at("targets.size") == 1
      if second < 4 { expect hosts_at(2) == ["a", "b"] }
      wait(1s)
    }

    expect hosts_at(3) == ["a"]
  })
}

test "a lease that had run out, but whose target was still there, also starts afresh" {
  with_fleet(fleet => {
    lease_both(fleet)
    scenes.leave_open(["update target set weight = 9"], () => {
      wait(6s)
      expect leases_of(fleet.admin, "one") == ["a 0/4"]
      kill()
    })

    wait(5s)
    start([])
    expect leases_of(fleet.admin, "one") == ["a 4/4"]
    wait(3500ms)
    expect hosts_at(2) == ["a", "b"]
  })
}

// The lock keeps the server from recording that it's back, so the check for leases comes first.
test "nothing expires between the end of an outage and its being recorded" {
  with_fleet(fleet => {
    lease_both(fleet)
    kill()
    wait(10s)
    Meddling.row_locks.around("uptime", () => {
      start([])
      wait(2s)
      expect hosts_at(2) == ["a", "b"] and leases_of(fleet.admin, "one") == ["a 4/4"]
    })
  })
}

test "nothing expires while the only copy refuses renewals and finishes its last requests" {
  with_fleet(fleet => {
    lease_both(fleet)
    _ = tasks.all(
      () => fleet.admin.with_slow_body(7s).put("/machines/three", `{"services":["web"]}`),
      () => {
        wait(200ms)
        scenarios.send_sigterm()
      },
    )

    expect becomes_true(10s, () => not scenarios.program_is_running())
    start([])
    wait(2s)
    expect hosts_at(2) == ["a", "b"]
  })
}

test "nothing expires early when the clock jumps forward" {
  with_fleet(fleet => {
    lease_both(fleet)
    scenarios.move_clock(1h)
    wait(3500ms)
    expect hosts_at(2) == ["a", "b"]
    _ = renew(fleet.one)
    wait(2500ms)
    expect hosts_at(3) == ["a"]
  })
}

// ## Renewals that can't be taken while the database is up

// Has the machines renew as README.md advises, for `length`.
fn keep_renewing(machines: [TestClient], seconds: Int, length: Duration) {
  until = Clock.now() + length
  _ = tasks.map(machines, machine => {
    while Clock.now() < until {
      wait(Duration.from_seconds(seconds) / 3)
      _ = renew(machine.with_timeout(5s))
    }
  })
}

test "a reindex of the keys or a lock on the heartbeats is an outage" {
  set_time_limit(120s)
  with_fleet(fleet => {
    outage = each(
      Outage.meddled(:reindex_behind_long_read, "st_key"),
      :meddled(:reindex, "st_key"),
      :meddled(:share_lock, "heartbeat"),
    )

    _ = lease(fleet.one, "a/1", 15)
    _ = lease(fleet.two, "b/1", 15)
    _ = tasks.all(
      () => keep_renewing([fleet.one], 15, 40s),
      () => {
        outage.last(20s)
        wait(10s)
        expect hosts_at(2) == ["a", "b"]
        wait(10s)
        expect hosts_at(3) == ["a"]
      },
    )
  })
}

test "three machines keep their targets through a lock on the heartbeats" {
  with_fleet(fleet => {
    machines = [fleet.one, fleet.two, scenes.add_machine(fleet.admin, "three", ["web"])]
    for machine in machines { _ = lease(machine, "{machine.name}/1", 15) }
    _ = tasks.all(
      () => keep_renewing(machines, 15, 40s),
      () => Meddling.share_lock.around("heartbeat", () => wait(20s)),
    )

    expect hosts_at(3) == ["one", "three", "two"]
  })
}

test "a long read of the keys is no outage" {
  with_fleet(fleet => {
    Meddling.long_read.around("st_key", () => {
      _ = lease(fleet.one, "a/1", 15)
      _ = lease(fleet.two, "b/1", 5)
      _ = tasks.all(
        () => keep_renewing([fleet.one], 15, 20s),
        () => {
          wait(7s)
          expect hosts_at(3) == ["a"]
        },
      )
    })

    expect hosts_at(3) == ["a"]
  })
}

// ## Whatever the reason

const tables: List<Sql> = ["st_key", "heartbeat", "target", "lease", "machine", "zone"]

// This has no list of what stops renewals. It sends them, and goes by whether they were taken.
test "leases start afresh if renewals couldn't be taken, and otherwise they run out on time" {
  set_time_limit(120s)
  with_fleet(fleet => {
    (meddling, table) = (each(Meddling.all), each(tables))
    lease_both(fleet)
    var taken = 0
    meddling.around(
      table,
      () => for _ in 0..5 {
        (reply, _) = tasks.all(() => renew(fleet.one.with_timeout(1s)), () => wait(1s))
        if reply.end is :status(200) { taken += 1 }
      },
    )

    expect taken is 0 | 5
    wait(2s)
    expect if taken == 0 { hosts_at(2) == ["a", "b"] } else { hosts_at(3) == ["a"] }
    expect renew(fleet.one).int_at("targets.size") == 1
    wait(3500ms)
    expect hosts_at(3) == ["a"]
  })
}

test "a lock on one machine's heartbeat is no outage, and doesn't cost it its target" {
  with_fleet(fleet => {
    _ = lease(fleet.one, "a/1", 8)
    _ = lease(fleet.two, "b/1", 8)
    lock: Sql = """
      select from heartbeat where machine_id = (select id from machine where name = 'one') for update
      """

    _ = tasks.all(
      () => keep_renewing([fleet.one], 8, 14s),
      () => scenes.leave_open([lock], () => {
        wait(10s)
        expect hosts_at(3) == ["a"]
      }),
    )

    expect hosts_at(3) == ["a"]
  })
}

test "deleting the heartbeat that rehearsals write is no outage" {
  with_fleet(fleet => {
    since = scenarios.checkpoint()
    _ = lease(fleet.one, "a/1", 3)
    for _ in 0..8 {
      wait(700ms)
      scenes.by_hand("delete from heartbeat where machine_id = 0")
    }

    wait(400ms)
    expect hosts_at(2) == [] and not since.was_logged("can't take renewals")
  })
}

// ## The exceptions

test "a lock on the record of uptime is an outage, though renewals get through" {
  with_fleet(fleet => {
    _ = lease(fleet.one, "a/1", 4)
    Meddling.share_lock.around("uptime", () => {
      for _ in 0..4 {
        wait(2s)
        expect renew(fleet.two.with_timeout(1s)).status() == 200
      }
    })

    wait(2s)
    expect hosts_at(1) == ["a"]
    wait(5s)
    expect hosts_at(2) == []
  })
}

test "repeated outages keep a crashed machine's target for as long as they go on" {
  with_fleet(fleet => {
    _ = lease(fleet.one, "a/1", 5)
    for _ in 0..3 {
      Outage.meddled(:full_lock, "lease").last(3s)
      wait(2s)
    }

    expect hosts_at(1) == ["a"]
    wait(6s)
    expect hosts_at(2) == []
  })
}

// ## Failovers

// Another copy may end the outage as soon as the database is back. So for its machines to be safe,
// this one has to get past its silent connections within the 5 seconds that they wait.
test "a copy takes renewals soon after a failover, however long that was and however busy it is" {
  set_time_limit(5m)
  with_fleet(fleet => {
    (count, away) = (each(1, 4, 16), each(0s, 1s, 3s, 6s))
    machines = List.filled_by(count, n => scenes.add_machine(fleet.admin, "box-{n}", ["web"]))
    for machine in machines { _ = lease(machine, "{machine.name}/1", 8) }
    _ = lease(fleet.two, "crashed/1", 8)
    _ = tasks.map_index(20, _ => renew(fleet.two))  // to open all of the connections

    _ = tasks.all(
      () => tasks.map_index(count, n => {
        wait(2600ms * n / count)
        keep_renewing(machines[n..n + 1], 8, away + 16s)
      }),
      () => {
        wait(2600ms)
        scenarios.silence_connections("sql")
        if away > 0s { Outage.database_down.last(away) }
        wait(5s)
        for reply in tasks.map(machines, machine => renew(machine.with_timeout(500ms))) {
          expect reply.int_at("targets.size") == 1
        }
      },
    )

    expect hosts_at(count + 2) == machines.map(machine => copy machine.name).sorted()
  })
}
