import tasks
import server/scenarios { anonymous }
import ./scenes { request_key, with_server }

with scenarios

fn count_keys() -> Int { scenes.count_rows("select id from st_key") }

test "an operator enrolls, changes and removes a machine" {
  with_server(() => {
    ann = scenes.add_operator("ann")
    expect scenes.enroll(ann, "Box", ["web", "Mail", "WEB."]).status() == 204
    expect ann.get("/machines").json_at("items") == `[{"name":"box","services":["mail","web"]}]`

    expect scenes.enroll(ann, "box", []).status() == 204
    expect scenes.enroll(ann, "box", ["web", "a b"]).text_at("code") == "bad_service"
    expect scenes.enroll(ann, "a..b", ["web"]).text_at("code") == "bad_machine"
    expect ann.get("/machines").json_at("items") == `[{"name":"box","services":[]}]`

    expect request_key(ann, "box").status() == 201
    expect ann.delete("/machines/BOX").status() == 204
    expect ann.delete("/machines/box").status() == 404
    expect request_key(ann, "box").status() == 404
    expect ann.get("/machines").json_at("items") == "[]" and count_keys() == 0
  })
}

test "a key needs the operator's password" {
  with_server(() => {
    admin = scenes.log_in("admin")
    _ = scenes.enroll(admin, "box", ["web"])
    expect admin.post("/machines/box/key", `{"password":"a guess"}`).status() == 403
    expect count_keys() == 0
  })
}

test "a machine has one key, even if several are asked for at once" {
  with_server(() => {
    operators = [scenes.add_operator("ann"), scenes.add_operator("bo")]
    _ = scenes.enroll(operators[0], "box", ["web"])
    expect tasks.map(operators, operator => request_key(operator, "box").status()) == [201, 201]
    expect count_keys() == 1
  })
}

test "neither a stranger nor a machine can do an operator's work" {
  with_server(() => {
    machine = scenes.add_machine(scenes.log_in("admin"), "box", ["web"])
    for client in [anonymous(), machine] {
      expect client.get("/machines").status() == 401
      expect scenes.enroll(client, "box", ["web", "mail"]).status() == 401
      expect request_key(client, "box").status() == 401
      expect client.delete("/machines/box").status() == 401
      expect client.get("/operators").status() == 401
      expect client.post("/operators", scenes.credentials("cy", "a long password")).status() == 401
    }
  })
}
