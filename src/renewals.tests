import tasks
import server/scenarios { anonymous, kill, start, wait }
import ./scenes { by_hand, lease, leases_of, listing, register, renew, with_fleet }

with scenarios

test "a renewal starts each of its machine's leases afresh, and nobody else's" {
  with_fleet(fleet => {
    expect renew(fleet.one).body == `{"targets":[]}`
    _ = lease(fleet.one, "c/1", 30)
    _ = register(fleet.one, "web", "b/1", 2, 3)
    _ = lease(fleet.one, "a/1", 40)
    _ = lease(fleet.two, "d/1", 30)
    before = listing()

    wait(5s)
    expect renew(fleet.one).body
      == `{"targets":[`
        + `{"service":"web","host":"a","port":1,"priority":0,"weight":1,"lease":40},`
        + `{"service":"web","host":"b","port":1,"priority":2,"weight":3,"lease":null},`
        + `{"service":"web","host":"c","port":1,"priority":0,"weight":1,"lease":30}]}`
    expect leases_of(fleet.admin, "one") == ["a 40/40", "b", "c 30/30"]
    expect leases_of(fleet.admin, "two") == ["d 25/30"]
    expect listing().body == before.body and listing().header("etag") == before.header("etag")
  })
}

test "a renewal shows which targets a machine has lost, and doesn't bring them back" {
  with_fleet(fleet => {
    for target in ["a/1", "b/1"] { _ = lease(fleet.one, target, 30) }
    _ = scenes.deregister(fleet.admin, "web", "a/1")
    _ = lease(fleet.two, "a/1", 30)
    reply = renew(fleet.one)
    expect (reply.int_at("targets.size"), reply.text_at("targets.0.host")) == (1, "b")
    expect listing().int_at("version") == 4
  })
}

test "renewals keep a machine's old address alive until it deregisters that" {
  with_fleet(fleet => {
    for target in ["old/1", "new/1"] { _ = lease(fleet.one, target, 3) }
    for _ in 0..7 {
      wait(1s)
      _ = renew(fleet.one)
    }

    expect scenes.hosts_at(2) == ["new", "old"]
    expect scenes.deregister(fleet.one, "web", "old/1").int_at("version") == 3
    reply = renew(fleet.one)
    expect (reply.int_at("targets.size"), reply.text_at("targets.0.host")) == (1, "new")
  })
}

test "each renewal counts, even under one idempotency key or several at once" {
  with_fleet(fleet => {
    _ = lease(fleet.one, "a/1", 30)
    for _ in 0..2 {
      wait(2s)
      replies = tasks.map_index(8, _ => renew(fleet.one.with_header("idempotency-key", "k")))
      expect replies.all(reply => reply.int_at("targets.size") == 1)
      expect leases_of(fleet.admin, "one") == ["a 30/30"]
    }
  })
}

// ## Who may renew

test "neither a stranger nor an operator may renew" {
  with_fleet(fleet => {
    guesser = anonymous().with_header("authorization", "Bearer key_{"0".repeat(64)}")
    for client in [anonymous(), guesser, fleet.admin] { expect renew(client).status() == 401 }
  })
}

test "a machine's new key renews the same leases, and its old keys don't" {
  with_fleet(fleet => {
    _ = lease(fleet.one, "a/1", 30)
    second = scenes.add_machine(fleet.admin, "one", ["web"])
    expect renew(fleet.one).status() == 401
    third = scenes.add_machine(fleet.admin, "one", ["web"])

    wait(5s)
    for old_key in [fleet.one, second] { expect renew(old_key).status() == 401 }
    expect leases_of(fleet.admin, "one") == ["a 25/30"]
    expect renew(third).int_at("targets.0.lease") == 30
    expect leases_of(fleet.admin, "one") == ["a 30/30"]
  })
}

test "a removed machine leaves nothing behind, and can't renew for another of its name" {
  with_fleet(fleet => {
    _ = lease(fleet.one, "a/1", 30)
    expect fleet.admin.delete("/machines/one").status() == 204
    expect scenes.count_rows("select port from lease") == 0
    expect scenes.count_rows("select machine_id from heartbeat where machine_id > 0") == 1

    successor = scenes.add_machine(fleet.admin, "one", ["web"])
    expect renew(fleet.one).status() == 401 and renew(successor).body == `{"targets":[]}`
  })
}

test "a machine from before there were leases has none, and can take one and renew it" {
  with_fleet(fleet => {
    _ = register(fleet.one, "web", "a/1")
    kill()
    by_hand("drop function end_leases, add_heartbeat cascade")
    by_hand("drop table lease, heartbeat, uptime")
    by_hand(
      "delete from st_step where name in ('create_lease', 'create_heartbeat', 'create_uptime')"
    )
    start([])

    expect leases_of(fleet.admin, "one") == ["a"]
    expect lease(fleet.one, "a/1", 30).int_at("version") == 1
    wait(5s)
    expect renew(fleet.one).int_at("targets.0.lease") == 30
    expect leases_of(fleet.admin, "one") == ["a 30/30"]
  })
}
