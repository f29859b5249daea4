import json
import tasks
import server/scenarios { Reply, TestClient, anonymous }
import ./scenes { log_in, login_status, password_of, register, with_server }

with scenarios

fn start_with(name: Str) {
  scenarios.start(["ADMIN_NAME={name}", "ADMIN_PASSWORD={password_of(name)}"])
}

fn operators(admin: TestClient) -> List<members.Member> {
  json.decode<List<members.Member>>(admin.get("/operators").json_at("operators"))
}

fn names(admin: TestClient) -> List<Text> { operators(admin).map(each => each.name) }

fn path_of(name: Str) -> Text { "/operators/{scenes.request_login(name).text_at("id")}" }

fn remove(remover: Str, name: Str) -> Int { log_in(remover).delete(path_of(name)).status() }

test "a removed admin is shut out for good, and what they set up goes on working" {
  with_server(() => {
    admin = log_in("admin")
    _ = scenes.add_operator("carl")
    box = scenes.add_machine(admin, "box", ["web"])
    expect register(box, "web", "a/1").int_at("version") == 1
    before = scenes.listing()

    start_with("bea")
    expect remove("bea", "admin") == 204
    expect register(admin, "web", "late/1").status() == 401
    expect login_status("admin") == 401
    after = scenes.listing()
    expect (after.body, after.header("etag")) == (before.body, before.header("etag"))
    expect login_status("carl") == 200
    expect register(box, "web", "b/1").int_at("version") == 2

    name = each("admin", "Admin", " admin ")
    start_with(name)
    expect login_status("admin") == 401 and login_status(name) == 401
    expect names(log_in("bea")) == ["carl", "bea"]

    // The key that the removed admin issued can still be replaced.
    expect scenes.request_key(log_in("bea"), "box").status() == 201
    expect register(box, "web", "c/1").status() == 401
  })
}

test "an admin may only remove those who came before them" {
  with_server(() => {
    for name in ["bea", "cy", "admin"] { start_with(name) }
    expect remove("admin", "bea") == 403 and remove("bea", "cy") == 403
    for name in ["admin", "bea", "cy"] { expect remove(name, name) == 403 }

    expect scenes.request_operator(log_in("cy"), "dee", password_of("cy")).status() == 201
    expect remove("dee", "admin") == 403
    expect remove("admin", "dee") == 204

    expect remove("bea", "admin") == 204
    expect remove("cy", "bea") == 204
    expect names(log_in("cy")) == ["cy"]
  })
}

// Leaves the database as a build from before there were ranks would have.
fn forget_ranks() {
  scenarios.kill()
  scenes.by_hand("update st_member set role = 1 where role > 0")
  scenes.by_hand("drop table latest_admin")
  scenes.by_hand("delete from st_step where name = 'create_latest_admin'")
}

test "admins whom an older build stored are equally old" {
  with_server(() => {
    start_with("bea")
    forget_ranks()
    start_with("bea")
    expect remove("admin", "bea") == 403 and remove("bea", "admin") == 403

    start_with("cy")
    expect remove("cy", "admin") == 204 and remove("cy", "bea") == 204
  })
}

test "starting with an ordinary operator's name doesn't make them an admin" {
  with_server(() => {
    _ = scenes.add_operator("carl")
    start_with("carl")
    expect remove("carl", "admin") == 403
    expect remove("admin", "carl") == 204
  })
}

test "a retry of a removal gets its first answer, even once that admin has gone" {
  with_server(() => {
    for name in ["bea", "cy"] { start_with(name) }
    path = path_of("bea")
    (admin, cy) = (log_in("admin"), log_in("cy"))
    for _ in 0..2 {
      expect admin.with_header("idempotency-key", "k").delete(path).status() == 403
      expect cy.with_header("idempotency-key", "k").delete(path).status() == 204
    }

    expect cy.delete(path).status() == 404
  })
}

test "when admins all try to remove each other at once, the latest remains" {
  with_server(() => {
    for name in ["bea", "cy"] { start_with(name) }
    in_order = ["admin", "bea", "cy"]
    (clients, paths) = (in_order.map(name => log_in(name)), in_order.map(name => path_of(name)))
    statuses = tasks.map_index(9, n => clients[n / 3].delete(paths[n % 3]).status())
    removals =
      List.filled_by(9, n => (n / 3, n % 3)).filter(((by, of)) => statuses[3 * by + of] == 204)
    expect removals.all(((by, of)) => by > of)
    expect removals.map(((_, of)) => of).sorted() == [0, 1]
    expect names(clients[2]) == ["cy"]
  })
}

// ## Generated histories

type Name = admin | bea | cy
type Step = start(Name) | remove(by: Name, of: Name)
type Steps = List<Step> where it.size <= 12

test "whatever the starts and removals, just a later admin can remove an earlier one" (
  steps: Steps,
) {
  set_time_limit(120s)
  with_server(() => {
    var added: List<Name> = [:admin], remaining: List<Name> = [:admin]
    for step in steps {
      match step {
        :start(name) => {
          start_with(name.name)
          if not added.has(name) {
            added.push(name)
            remaining.push(name)
          }
        }
        :remove(by, of) => {
          (later, earlier) = (remaining.find(by) else continue, remaining.find(of) else continue)
          expect remove(by.name, of.name) == if later > earlier { 204 } else { 403 }
          if later > earlier { _ = remaining.remove(earlier) }
        }
      }

      for name in Name.all {
        expect (login_status(name.name) == 200) == remaining.has(name)
      }
    }
  })
}
