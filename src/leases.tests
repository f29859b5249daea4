// Giving a target a lease, and looking at it.
import sql
import server/scenarios { anonymous, wait }
import ./scenes { by_hand, lease, leases_of, listing, register, with_fleet }

with scenarios

test "changing just the lease makes no version, and leaving it out removes it" {
  with_fleet(fleet => {
    expect lease(fleet.one, "a/1", 3).int_at("version") == 1
    expect lease(fleet.one, "a/1", 600).int_at("version") == 1
    expect fleet.admin.get("/machines/one/targets").body
      == `{"targets":[{"service":"web","host":"a","port":1,"priority":0,"weight":1,`
        + `"lease":600,"seconds_left":600}]}`
    expect listing().json_at("targets")
      == `[{"service":"web","host":"a","port":1,"priority":0,"weight":1}]`

    body = each(`{"priority":0,"weight":1}`, `{"priority":0,"weight":1,"lease":null}`)
    expect fleet.one.put("/services/web/targets/a/1", body).int_at("version") == 1
    shown = fleet.admin.get("/machines/one/targets")
    expect (shown.json_at("targets.0.lease"), shown.json_at("targets.0.seconds_left"))
      == ("null", "null")

    wait(6s)
    expect scenes.resolve("web") == "a" and listing().int_at("version") == 1
  })
}

test "a lease is whole seconds from 2 to 86,400, and only a machine may send one" {
  with_fleet(fleet => {
    for written in ["0", "1", "86401", "-5", "2.5", `"30"`, "true", "[30]", "1e30"] {
      body = `{"priority":0,"weight":1,"lease":` + written + `}`
      expect (written, fleet.one.put("/services/web/targets/a/1", body).status()) == (written, 400)
    }

    expect lease(fleet.admin, "a/1", 30).status() == 400
    expect listing().int_at("version") == 0

    expect lease(fleet.one, "a/1", 2).status() == 200
    expect lease(fleet.one, "a/1", 86_400).status() == 200
    expect lease(fleet.admin, "a/1", 30).status() == 400
    expect leases_of(fleet.admin, "one") == ["a 86400/86400"]
  })
}

test "only an operator sees a machine's targets, and just that machine's, in the listing's order" {
  with_fleet(fleet => {
    expect anonymous().get("/machines/one/targets").status() == 401
    expect fleet.one.get("/machines/one/targets").status() == 401
    expect fleet.admin.get("/machines/nobody/targets").status() == 404
    expect fleet.admin.get("/machines/one/targets").body == `{"targets":[]}`

    _ = lease(fleet.one, "c/1", 30)
    _ = register(fleet.one, "web", "a/10")
    _ = lease(fleet.one, "a/9", 40)
    _ = lease(fleet.two, "b/1", 50)
    _ = register(fleet.admin, "web", "b/2")
    wait(2500ms)
    expect leases_of(fleet.admin, "One.") == ["a 38/40", "a", "c 28/30"]
  })
}

test "only the machine's own accepted registration of a target starts its lease afresh" {
  with_fleet(fleet => {
    retrying = fleet.one.with_header("idempotency-key", "k")
    for reply in [lease(retrying, "a/1", 30), lease(fleet.one, "b/1", 30)] {
      expect reply.status() == 200
    }

    wait(5s)
    expect lease(retrying, "a/1", 30).int_at("version") == 1
    expect lease(fleet.two, "a/1", 30).status() == 403
    expect register(fleet.two, "web", "a/1").status() == 403
    expect register(fleet.admin, "web", "a/1", weight: 9).int_at("version") == 3
    expect fleet.admin.put("/services/web/targets/a/1", `{"priority":0,"weight":9,"lease":null}`)
        .status()
      == 200
    expect lease(fleet.one, "b/1", 30).int_at("version") == 3
    expect leases_of(fleet.admin, "one") == ["a 25/30", "b 30/30"]
  })
}

// ## Writes by hand

const add_for_one: Sql = """
  insert into target select 'web', 'a', 1, 0, 1, id from machine where name = 'one'
  """

test "a target that's written by hand doesn't inherit the lease of one that was there before" {
  with_fleet(fleet => {
    _ = lease(fleet.one, "a/1", 30)
    edits: List<Sql> = each(
      ["delete from target", add_for_one],
      ["truncate target", add_for_one],
      ["update target set host = 'b'", "update target set host = 'a'"],
      [
        "update target set machine_id = machine_id + 1",
        "update target set machine_id = machine_id - 1",
      ],
    )

    for statement in edits { by_hand(statement) }
    expect leases_of(fleet.admin, "one") == ["a"] and listing().int_at("version") == 3
  })
}

test "a lease outlasts a change of weight by hand, and the deletion of other targets" {
  with_fleet(fleet => {
    for target in ["a/1", "a/2", "b/1"] { _ = lease(fleet.one, target, 30) }
    by_hand("update target set weight = 9, host = host")
    by_hand("delete from target where host = 'b'")
    by_hand("update target set port = 3 where port = 2")
    expect leases_of(fleet.admin, "one") == ["a 30/30", "a"]
  })
}
