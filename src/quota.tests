import tasks
import server/scenarios { TestClient }
import ./scenes { by_hand, deregister, register, with_server }

with scenarios

// There has to be room for just one more of the client's targets in the service "web".
fn fill_last_place(client: TestClient, refusal: Str) {
  replies = tasks.map_index(3, n => register(client, "web", "new-{n}/80"))
  expect replies.map(reply => reply.status()).sorted() == [200, 409, 409]
  expect replies.all(reply => reply.status() == 200 or reply.text_at("code") == refusal)

  // What's there can still be changed, and deregistering it makes room.
  winner = "new-{replies.find_where(reply => reply.status() == 200) else panic("one has won")}/80"
  expect register(client, "web", winner, weight: 9).status() == 200
  expect deregister(client, "web", winner).status() == 200
  expect register(client, "web", "late/80").status() == 200
}

test "a machine has up to 1,000 targets" {
  with_server(() => {
    admin = scenes.log_in("admin")
    box = scenes.add_machine(admin, "box", ["web"])
    by_hand("""
      insert into target (service, host, port, priority, weight, machine_id)
      select 'web', 'h', n, 0, 1, machine.id from generate_series(1, 999) n, machine
      """)
    fill_last_place(box, "machine_full")
    expect register(scenes.add_machine(admin, "other", ["web"]), "web", "other/80").status() == 200
  })
}

test "a service has up to 10,000 targets" {
  with_server(() => {
    admin = scenes.log_in("admin")
    by_hand("""
      insert into target (service, host, port, priority, weight)
      select 'web', 'h', n, 0, 1 from generate_series(1, 9999) n
      """)
    fill_last_place(admin, "service_full")
    expect register(admin, "mail", "other/80").status() == 200
  })
}

test "the zone has up to 100,000 targets" {
  with_server(() => {
    by_hand("""
      insert into target (service, host, port, priority, weight)
      select 's' || n, 'h', 80, 0, 1 from generate_series(1, 99999) n
      """)
    fill_last_place(scenes.log_in("admin"), "zone_full")
  })
}
