import tasks
import server/scenarios { as_user, wait }
import ./scenes { add_machine, deregister, listing, register, resolve, with_server }

with scenarios

test "a machine registers and deregisters itself, for its own services alone" {
  with_server(() => {
    box = add_machine(scenes.log_in("admin"), "box", ["web"])
    expect register(box, "mail", "box/25").text_at("code") == "not_enrolled"
    expect register(box, "WEB", "box/80").int_at("version") == 1
    expect register(box, "web", "box/80", weight: 0).int_at("version") == 2
    expect resolve("web") == "box" and resolve("mail") is none
    expect deregister(box, "web", "box/80").int_at("version") == 3
    expect resolve("web") is none
  })
}

test "a machine can't change another machine's target, or an operator's" {
  with_server(() => {
    admin = scenes.log_in("admin")
    (box, other) = (add_machine(admin, "box", ["web"]), add_machine(admin, "other", ["web"]))
    _ = register(other, "web", "other/80")
    _ = register(admin, "web", "fixed/80")
    before = listing().body

    for target in ["other/80", "OTHER./80", "fixed/80"] {
      expect register(box, "web", target).text_at("code") == "not_yours"
      expect register(box, "web", target, weight: 9).text_at("code") == "not_yours"
      expect deregister(box, "web", target).text_at("code") == "not_yours"
    }

    expect listing().body == before
  })
}

test "an operator can reweigh or deregister a machine's target, which stays the machine's" {
  with_server(() => {
    admin = scenes.log_in("admin")
    box = add_machine(admin, "box", ["web"])
    for port in [80, 81] { _ = register(box, "web", "box/{port}") }
    expect register(admin, "web", "box/80", weight: 0).int_at("version") == 3
    expect deregister(box, "web", "box/80").int_at("version") == 4
    expect deregister(admin, "web", "box/81").int_at("version") == 5
  })
}

test "a new key ends the old one, and keeps the machine's targets" {
  with_server(() => {
    admin = scenes.log_in("admin")
    first = add_machine(admin, "box", ["web"])
    _ = register(first, "web", "box/80")
    second = add_machine(admin, "box", ["web"])
    forged = as_user("forger").with_header("authorization", "Bearer key_{"a".repeat(43)}")
    for client in [first, forged] { expect deregister(client, "web", "box/80").status() == 401 }
    expect deregister(second, "web", "box/80").int_at("version") == 2
  })
}

test "a machine's targets go when it loses their service, or is removed" {
  with_server(() => {
    admin = scenes.log_in("admin")
    box = add_machine(admin, "box", ["web", "mail"])
    for service in ["web", "mail"] { _ = register(box, service, "box/80") }
    _ = register(add_machine(admin, "other", ["mail"]), "mail", "other/80", priority: 9)

    _ = scenes.enroll(admin, "box", ["web"])
    expect resolve("web") == "box" and resolve("mail") == "other"
    expect admin.delete("/machines/box").status() == 204
    expect resolve("web") is none and resolve("mail") == "other"
    expect listing().int_at("version") == 5

    // A new machine of the same name doesn't revive the old key.
    _ = scenes.enroll(admin, "box", ["web"])
    expect register(box, "web", "box/80").status() == 401
  })
}

test "registrations that race with a machine losing its right leave no target behind" {
  with_server(() => {
    admin = scenes.log_in("admin")
    for round in 0..8 {
      (box, is_removal) = (add_machine(admin, "box", ["web"]), round % 2 == 0)
      (statuses, ending) = tasks.all(
        () => tasks.map_index(4, n => {
          List.filled_by(3, at => register(box, "web", "box-{n}/{80 + at}").status())
        }),
        () => {
          for _ in 0..round / 2 { _ = listing() }
          if is_removal { admin.delete("/machines/box") } else { scenes.enroll(admin, "box", []) }
        },
      )

      refusal = if is_removal { 401 } else { 403 }
      expect ending.status() == 204
      expect statuses.all(each => each.all(status => status == 200 or status == refusal))
      expect listing().int_at("targets.size") == 0
    }
  })
}

test "nothing that's sent with a machine's old key is saved once its new one is issued" {
  with_server(() => {
    admin = scenes.log_in("admin")
    box = add_machine(admin, "box", ["web"])

    // The registrations sign in, and then wait for the targets while the key is replaced.
    (_, statuses, saved_by_then) = tasks.all(
      () => scenes.leave_open(["lock table target"], () => wait(2s)),
      () => tasks.map_index(4, n => {
        wait(500ms * (n + 1))
        register(box, "web", "box/{80 + n}").status()
      }),
      () => {
        wait(750ms)
        expect scenes.request_key(admin, "box").status() == 201
        scenes.count_rows("select port from target")
      },
    )

    expect statuses[0] == 200 and statuses.all(status => status == 200 or status == 401)
    expect listing().int_at("version") == saved_by_then
    expect statuses.count(status => status == 200) == saved_by_then
  })
}
