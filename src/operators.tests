import server/scenarios { anonymous }
import ./scenes { credentials, login_status, password_of, request_operator, with_server }

with scenarios

test "an operator needs their password to log in, and logging out ends the session" {
  with_server(() => {
    ann = scenes.add_operator("ann")
    expect login_status("ann", password_of("admin")) == 401
    expect ann.post("/logout", "").status() == 204
    expect ann.post("/logout", "").status() == 401
  })
}

test "only an admin adds, lists and removes operators" {
  with_server(() => {
    (admin, ann) = (scenes.log_in("admin"), scenes.add_operator("ann"))
    listed = admin.get("/operators")
    expect listed.text_at("operators.1.name") == "ann"

    path = "/operators/{listed.text_at("operators.1.id")}"
    for (client, refusal) in [(anonymous(), 401), (ann, 403)] {
      for whose in ["ann", "admin"] {
        expect request_operator(client, "bo", password_of(whose)).status() == refusal
      }

      expect client.get("/operators").status() == refusal
      expect client.delete(path).status() == refusal
    }

    expect admin.get("/operators").body == listed.body
    expect admin.delete(path).status() == 204
    expect ann.post("/logout", "").status() == 401
    expect login_status("ann") == 401
  })
}

test "an admin's token alone adds nobody" {
  with_server(() => {
    admin = scenes.log_in("admin")
    expect admin.post("/operators", credentials("eve", password_of("eve"))).status() == 400
    for guess in ["a guess", "", password_of("eve")] {
      refusal = request_operator(admin, "eve", guess)
      expect (refusal.status(), refusal.text_at("code")) == (403, "bad_password")
    }

    expect admin.get("/operators").int_at("operators.size") == 1
    expect login_status("eve") == 401

    added = request_operator(admin, "eve", password_of("admin"))
    expect (added.status(), added.text_at("name"), added.int_at("role")) == (201, "eve", 0)
    expect login_status("eve") == 200
  })
}

test "guesses at an admin's password are slowed, here just as when they ask for a key" {
  with_server(() => {
    admin = scenes.log_in("admin")
    _ = scenes.enroll(admin, "box", ["web"])
    is_for_key = each(false, true)
    statuses = List.filled_by(12, n => if is_for_key {
      admin.post("/machines/box/key", `{"password":"a guess"}`).status()
    } else {
      request_operator(admin, "eve-{n}", "a guess").status()
    })

    expect statuses == List.filled(10, 403) + [429, 429]
  })
}

test "a new password ends the old one and its sessions" {
  with_server(() => {
    ann = scenes.add_operator("ann")
    change = json.object().put("password", password_of("ann")).put("new_password", "a fresh secret")
    expect ann.post("/password", change.finish()).status() == 200
    expect ann.post("/logout", "").status() == 401
    expect login_status("ann") == 401
    expect login_status("ann", "a fresh secret") == 200
  })
}
