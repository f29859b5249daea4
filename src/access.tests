// Who can use which route, and what they can learn. These cover routes that are added later too.
import server/scenarios { anonymous, checkpoint, fill_in_path, served_routes }
import server/two_worlds
import ./scenes { add_machine, password_of, register, with_server }

with scenarios

const open_to_all: [Str] = [
  "GET /healthz",
  "GET /zone",
  "GET /services/:service/targets",
  "GET /services/:service/resolve",
  "POST /login",
]

const open_to_machines: [Str] = [
  "PUT /services/:service/targets/:host/:port",
  "DELETE /services/:service/targets/:host/:port",
  "POST /renew",
]

test "a stranger and a machine are refused by every route that isn't listed as theirs" {
  with_server(() => {
    box = add_machine(scenes.log_in("admin"), "box", ["web"])
    var refused = 0
    for (method, pattern) in served_routes() {
      route = "{method} {pattern}"
      if open_to_all.has(route) { continue }

      path = fill_in_path(pattern, ["80"])[0]
      expect (route, anonymous().call(method, path, "\{}").status()) == (route, 401)
      if not open_to_machines.has(route) {
        expect (route, box.call(method, path, "\{}").status()) == (route, 401)
        refused += 1
      }
    }

    expect refused > 0
  })
}

test "a machine's key outlasts the operator who issued it, and has none of their rights" {
  with_server(() => {
    (admin, ann) = (scenes.log_in("admin"), scenes.add_operator("ann"))
    box = add_machine(ann, "box", ["web"])
    _ = register(ann, "web", "fixed/80")
    ann_id = admin.get("/operators").text_at("operators.1.id")
    expect admin.delete("/operators/{ann_id}").status() == 204

    expect register(ann, "web", "late/80").status() == 401
    expect register(box, "web", "box/80").int_at("version") == 2
    expect scenes.deregister(box, "web", "fixed/80").text_at("code") == "not_yours"
  })
}

test "machines that pick the same idempotency key aren't taken for each other" {
  with_server(() => {
    admin = scenes.log_in("admin")
    (box, other) = (add_machine(admin, "box", ["web"]), add_machine(admin, "other", ["web"]))
    replies = [box, other].map(client => {
      register(client.with_header("idempotency-key", "k"), "web", "box/80")
    })

    expect replies.map(reply => reply.status()) == [200, 403]
  })
}

// ## Secrets

test "a password, a session's token and a machine's key are never logged or stored" {
  with_server(() => {
    since = checkpoint()
    ann = scenes.add_operator("ann")
    token =
      anonymous().post("/login", scenes.credentials("ann", password_of("ann"))).text_at("token")
    _ = scenes.enroll(ann, "box", ["some-service"])
    key = scenes.request_key(ann.with_header("idempotency-key", "k"), "box").text_at("key")

    // Each is also sent in a request that's refused, since errors are what gets logged.
    for secret in [key, token] {
      client = anonymous().with_header("authorization", "Bearer {secret}")
      expect register(client, "some-service", "box/80").status() == 200
      expect register(client, "some-service", "box/0").status() == 400
      expect scenes.renew(client).status() == if secret == key { 200 } else { 401 }
    }

    expect anonymous().post("/login", scenes.credentials("admin", password_of("ann"))).status()
      == 401
    expect scenes.request_operator(scenes.log_in("admin"), "bo", password_of("ann")).status() == 403

    // The service shows that a text which does reach the database is found.
    marked: [(Str, Str)] = [
      ("a password", password_of("ann")),
      ("an admin's password", password_of("admin")),
      ("a token", token),
      ("a key", key),
      ("a service", "some-service"),
    ]
    since.check_places_reached(marked, """
      a key: nowhere
      a password: nowhere
      a service: peer sql
      a token: nowhere
      an admin's password: nowhere
      """)
  })
}

test "neither a stranger nor a machine can tell which other machines are enrolled, or for what" {
  set_time_limit(5m)
  two_worlds.run(
    scene => with_server(scene),
    worlds => {
      admin = scenes.log_in("admin")
      (box, other) = (add_machine(admin, "box", ["web"]), add_machine(admin, "other", ["web"]))
      _ = register(other, "web", "other/80")
      _ = worlds.secretly(owner: admin, outsiders: [box, anonymous()], () => {
        _ = scenes.enroll(admin, "other", ["web", "payroll"])
        scenes.enroll(admin, "vault", ["payroll"])
      })

      expect register(box, "payroll", "box/80").status() == 403
      expect register(box, "web", "other/80").status() == 403
      expect scenes.deregister(box, "web", "other/80").status() == 403
    },
  )
}
