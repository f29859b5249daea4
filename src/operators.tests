import server/scenarios { anonymous }
import ./scenes { credentials, password_of, with_server }

with scenarios

fn login_status(name: Str, password: Str) -> Int {
  anonymous().post("/login", credentials(name, password)).status()
}

test "an operator needs their password to log in, and logging out ends the session" {
  with_server(() => {
    ann = scenes.add_operator("ann")
    expect login_status("ann", password_of("admin")) == 401
    expect ann.post("/logout", "").status() == 204
    expect ann.post("/logout", "").status() == 401
  })
}

test "only an admin adds, lists and removes operators" {
  with_server(() => {
    (admin, ann) = (scenes.log_in("admin"), scenes.add_operator("ann"))
    listed = admin.get("/operators")
    expect listed.text_at("operators.1.name") == "ann"

    path = "/operators/{listed.text_at("operators.1.id")}"
    for (client, refusal) in [(anonymous(), 401), (ann, 403)] {
      expect client.post("/operators", credentials("bo", password_of("bo"))).status() == refusal
      expect client.get("/operators").status() == refusal
      expect client.delete(path).status() == refusal
    }

    expect admin.delete(path).status() == 204
    expect ann.post("/logout", "").status() == 401
    expect login_status("ann", password_of("ann")) == 401
  })
}

test "an admin's token alone adds nobody" {
  with_server(() => {
    admin = scenes.log_in("admin")
    expect admin.post("/operators", credentials("eve", password_of("eve"))).status() == 400
    expect admin.get("/operators").int_at("operators.size") == 1
    expect login_status("eve", password_of("eve")) == 401
  })
}

test "a new password ends the old one and its sessions" {
  with_server(() => {
    ann = scenes.add_operator("ann")
    change = json.object().put("password", password_of("ann")).put("new_password", "a fresh secret")
    expect ann.post("/password", change.finish()).status() == 200
    expect ann.post("/logout", "").status() == 401
    expect login_status("ann", password_of("ann")) == 401
    expect login_status("ann", "a fresh secret") == 200
  })
}
