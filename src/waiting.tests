// Polls that arrive while changes are waiting behind a transaction that someone has left open.
import sql
import tasks
import server/scenarios { Reply, TestClient, anonymous, wait }
import ./scenes { add_machine, deregister, register, with_server }

with scenarios

// A reply that takes longer than this fails the scene.
fn resolver() -> TestClient { anonymous().with_timeout(1s) }

// Sends `changes` while a transaction with `unfinished` in it is open, and calls `polls` once they
// have had time to queue. Returns their replies, which come after that's rolled back.
fn behind(unfinished: Sql, changes: concurrent fn() -> List<Reply>, polls: fn()) -> List<Reply> {
  (_, replies) = tasks.all(
    () => scenes.leave_open(unfinished, () => {
      wait(3s)
      polls()
    }),
    () => {
      wait(1s)
      changes()
    },
  )

  replies
}

test "a poll gets the committed version at once while 50 registrations wait" {
  set_time_limit(120s)
  with_server(() => {
    admin = scenes.log_in("admin")
    machines = List.filled_by(50, n => add_machine(admin, "box-{n}", ["web"]))
    for target in ["a/1", "b/1"] { _ = register(admin, "web", target) }
    expect scenes.listing().int_at("version") == 2
    expect deregister(admin, "web", "b/1").int_at("version") == 3

    replies = behind(
      "update target set weight = 9 where host = 'a'",
      () => tasks.map(machines, machine => register(machine, "web", "{machine.name}/1")),
      () => {
        listing = resolver().get("/zone")
        expect listing.status() == 200
        expect listing.body
          == `{"version":3,"targets":[{"service":"web","host":"a","port":1,"priority":0,"weight":1}]}`
        again = resolver().with_header("if-none-match", listing.header("etag")).get("/zone")
        expect again.status() == 304
      },
    )

    expect replies.all(reply => reply.status() == 200)
    after = scenes.listing()
    expect (after.int_at("version"), after.int_at("targets.size")) == (53, 51)
  })
}
