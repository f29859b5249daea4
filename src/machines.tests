import tasks
import server/scenarios { Reply, anonymous, kill, start }
import ./scenes { request_key, with_server }

with scenarios

fn count_keys() -> Int { scenes.count_rows("select id from st_key") }

// Returns the status of a registration that's made with the key in `issued`.
fn try_key(issued: Reply) -> Int {
  scenes.register(scenes.as_machine("box", issued), "web", "box/80").status()
}

test "an operator enrolls, changes and removes a machine" {
  with_server(() => {
    ann = scenes.add_operator("ann")
    expect scenes.enroll(ann, "Box", ["web", "Mail", "WEB."]).status() == 204
    expect ann.get("/machines").json_at("items") == `[{"name":"box","services":["mail","web"]}]`

    expect scenes.enroll(ann, "box", []).status() == 204
    expect scenes.enroll(ann, "box", ["web", "a b"]).text_at("code") == "bad_service"
    expect scenes.enroll(ann, "a..b", ["web"]).text_at("code") == "bad_machine"
    expect ann.get("/machines").json_at("items") == `[{"name":"box","services":[]}]`

    expect request_key(ann, "box").status() == 201
    expect ann.delete("/machines/BOX").status() == 204
    expect ann.delete("/machines/box").status() == 404
    expect request_key(ann, "box").status() == 404
    expect ann.get("/machines").json_at("items") == "[]" and count_keys() == 0
  })
}

test "machines are listed in pages of 1,000" {
  fill: Sql = """
    insert into machine (name, services)
    select 'm' || lpad(n::text, 4, '0'), array['web'] from generate_series(1, 1001) n
    """

  with_server([fill], () => {
    admin = scenes.log_in("admin")
    first = admin.get("/machines")
    expect json.decode<List<Machine>>(first.json_at("items")).map(machine => copy machine.name)
      == List.filled_by(1_000, n => "m{(n + 1).zero_pad(4)}")

    last = admin.get("/machines?after={first.text_at("next")}")
    expect last.body == `{"items":[{"name":"m1001","services":["web"]}]}`
  })
}

test "a late retry of a removal that found nothing leaves a newer machine alone" {
  with_server(() => {
    admin = scenes.log_in("admin")
    retrying = admin.with_header("idempotency-key", "k")
    expect retrying.delete("/machines/box").status() == 404

    box = scenes.add_machine(admin, "box", ["web"])
    expect retrying.delete("/machines/box").status() == 404
    expect scenes.register(box, "web", "box/80").status() == 200
  })
}

test "a late retry of a refused request for a key is carried out, and ends a newer key" {
  with_server(() => {
    admin = scenes.log_in("admin")
    retrying = admin.with_header("idempotency-key", "k")
    expect request_key(retrying, "late").status() == 404

    late = scenes.add_machine(admin, "late", ["web"])
    expect scenes.renew(late).status() == 200
    expect request_key(retrying, "late").status() == 201
    expect scenes.renew(late).status() == 401
  })
}

test "a key needs the operator's password" {
  with_server(() => {
    admin = scenes.log_in("admin")
    _ = scenes.enroll(admin, "box", ["web"])
    expect admin.post("/machines/box/key", `{"password":"a guess"}`).status() == 403
    expect count_keys() == 0
  })
}

test "a machine has one key, even if several are asked for at once" {
  with_server(() => {
    operators = [scenes.add_operator("ann"), scenes.add_operator("bo")]
    _ = scenes.enroll(operators[0], "box", ["web"])
    issued = tasks.map(operators, operator => request_key(operator, "box"))
    expect issued.map(reply => reply.status()) == [201, 201]
    expect issued.map(reply => try_key(reply)).sorted() == [200, 401]
  })
}

test "a machine's old keys don't pile up, and go when it does" {
  with_server(() => {
    admin = scenes.log_in("admin")
    _ = scenes.enroll(admin, "box", ["web"])
    issued = List.filled_by(5, _ => request_key(admin, "box"))
    expect issued.map(reply => try_key(reply)) == [401, 401, 401, 401, 200]
    expect count_keys() == 2  // The library keeps the last one that was replaced.
    expect admin.delete("/machines/box").status() == 204 and count_keys() == 0
  })
}

test "a key from before machines recorded theirs hands on its idempotency keys" {
  with_server(() => {
    admin = scenes.log_in("admin")
    box = scenes.add_machine(admin, "box", ["web"])
    _ = scenes.register(box.with_header("idempotency-key", "k"), "web", "box/80")
    _ = scenes.deregister(box, "web", "box/80")

    kill()
    scenes.by_hand("alter table machine drop column key_id")
    scenes.by_hand("delete from st_step where name = 'add_machine_key'")
    start([])

    retrying = scenes.add_machine(admin, "box", ["web"]).with_header("idempotency-key", "k")
    expect scenes.register(retrying, "web", "box/80").int_at("version") == 1
    expect scenes.register(box, "web", "box/80").status() == 401
  })
}

test "a new key ends one that an older build issued" {
  with_server(() => {
    admin = scenes.log_in("admin")
    _ = scenes.enroll(admin, "box", ["web"])
    first = request_key(admin, "box")
    scenes.by_hand("update machine set key_id = null")
    expect try_key(request_key(admin, "box")) == 200 and try_key(first) == 401
  })
}

test "neither a stranger nor a machine can do an operator's work" {
  with_server(() => {
    machine = scenes.add_machine(scenes.log_in("admin"), "box", ["web"])
    for client in [anonymous(), machine] {
      expect client.get("/machines").status() == 401
      expect scenes.enroll(client, "box", ["web", "mail"]).status() == 401
      expect request_key(client, "box").status() == 401
      expect client.delete("/machines/box").status() == 401
      expect client.get("/operators").status() == 401
      expect scenes.request_operator(client, "cy", scenes.password_of("admin")).status() == 401
    }
  })
}
