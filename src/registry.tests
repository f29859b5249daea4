import tasks
import server/scenarios { anonymous }
import ./scenes { listing, resolve, with_server }

with scenarios

test "resolution falls to the next tier as targets are deregistered, and comes back" {
  with_server(() => {
    ann = scenes.add_operator("ann")
    expect scenes.register(ann, "web", "spare/80", 20, 100).int_at("version") == 1
    expect scenes.register(ann, "web", "first/80", 10, 0).int_at("version") == 2
    expect resolve("web") == "first"
    expect scenes.deregister(ann, "WEB", "First./80").int_at("version") == 3
    expect resolve("web") == "spare"
    expect scenes.deregister(ann, "web", "spare/80").int_at("version") == 4
    expect resolve("web") is none
    expect scenes.register(ann, "web", "first/80", 10, 0).int_at("version") == 5
    expect resolve("web") == "first"
  })
}

test "registering again replaces the priority and weight, and is no change if they're the same" {
  with_server(() => {
    admin = scenes.log_in("admin")
    _ = scenes.register(admin, "web", "2001:db8::1/80", 1, 2)
    etag = listing().header("etag")
    expect scenes.register(admin, "Web", "2001:DB8:0::1/80", 1, 2).int_at("version") == 1
    expect listing().header("etag") == etag

    expect scenes.register(admin, "web", "2001:db8::1/80", 3, 4).int_at("version") == 2
    expect listing().json_at("targets")
      == `[{"service":"web","host":"2001:db8::1","port":80,"priority":3,"weight":4}]`
  })
}

test "a refused change leaves the zone as it was" {
  with_server(() => {
    admin = scenes.log_in("admin")
    _ = scenes.register(admin, "web", "a/65535", 65_535, 65_535)
    before = listing().body

    expect scenes.register(anonymous(), "web", "b/80").status() == 401
    expect scenes.deregister(anonymous(), "web", "a/65535").status() == 401
    expect scenes.deregister(admin, "web", "a/80").status() == 404
    expect scenes.deregister(admin, "other", "a/65535").status() == 404
    expect scenes.register(admin, "we%20b", "b/80").text_at("code") == "bad_service"
    expect scenes.register(admin, "web", "10.1/80").text_at("code") == "bad_host"
    for port in [0, 65_536] {
      expect scenes.register(admin, "web", "b/{port}").text_at("code") == "bad_port"
    }

    for (priority, weight) in [(-1, 0), (65_536, 0), (0, -1), (0, 65_536)] {
      expect scenes.register(admin, "web", "b/80", priority, weight).status() == 400
    }

    expect admin.put("/services/web/targets/b/80", `{"weight":1}`).status() == 400
    expect listing().body == before and listing().int_at("version") == 1
  })
}

test "a body may have 65,536 bytes, and no more" {
  with_server(() => {
    admin = scenes.log_in("admin")
    for (size, status) in [(65_536, 200), (65_537, 413)] {
      body = `{"priority":0,"weight":1}`.pad_end(size)
      expect admin.put("/services/web/targets/a/1", body).status() == status
    }
  })
}

test "a late retry of a registration doesn't bring a deregistered target back" {
  with_server(() => {
    admin = scenes.log_in("admin")
    retrying = admin.with_header("idempotency-key", "k")
    _ = simulate(only: [:lost_reply], () => scenes.register(retrying, "web", "a/80"))
    expect scenes.register(retrying, "web", "a/80").int_at("version") == 1
    expect scenes.deregister(admin, "web", "a/80").int_at("version") == 2
    expect scenes.register(retrying, "web", "a/80").int_at("version") == 1
    expect resolve("web") is none
  })
}

test "a late retry with a machine's new key doesn't bring a deregistered target back" {
  with_server(() => {
    admin = scenes.log_in("admin")
    box = scenes.add_machine(admin, "box", ["web"])
    _ = scenes.register(box.with_header("idempotency-key", "k"), "web", "a/80")
    expect scenes.deregister(box, "web", "a/80").int_at("version") == 2

    retrying = scenes.add_machine(admin, "box", ["web"]).with_header("idempotency-key", "k")
    expect scenes.register(retrying, "web", "a/80").int_at("version") == 1
    expect resolve("web") is none
  })
}

test "a late retry of a deregistration that found nothing leaves a newer target alone" {
  with_server(() => {
    box = scenes.add_machine(scenes.log_in("admin"), "box", ["web"])
    retrying = box.with_header("idempotency-key", "k")
    expect scenes.deregister(retrying, "web", "a/80").status() == 404
    expect scenes.register(box, "web", "a/80").int_at("version") == 1
    expect scenes.deregister(retrying, "web", "a/80").status() == 404
    expect resolve("web") == "a"
  })
}

test "a change that the database failed is done when it's retried" {
  with_server(() => {
    retrying = scenes.log_in("admin").with_header("idempotency-key", "k")
    scenarios.allow_wrong_statements()
    scenes.by_hand("alter table target rename to away")
    expect scenes.register(retrying, "web", "a/80").status() == 500
    scenes.by_hand("alter table away rename to target")
    expect scenes.register(retrying, "web", "a/80").int_at("version") == 1
  })
}

test "one target that's registered several times at once is one change" {
  with_server(() => {
    admin = scenes.log_in("admin")
    versions = tasks.map_index(4, _ => scenes.register(admin, "web", "a/80").int_at("version"))
    expect versions == [1, 1, 1, 1]
  })
}
