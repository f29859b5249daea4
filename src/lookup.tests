import sql
import server/scenarios { anonymous, set_peer }
import ./scenes { by_hand, with_server }

with scenarios

const sample_targets: Sql = """
  insert into target (service, host, port, priority, weight) values
    ('web', 'b', 80, 10, 0), ('web', 'a', 80, 10, 3), ('web', 'spare', 80, 20, 100),
    ('mail', 'm', 25, 0, 1)
  """

test "anyone can list a service's targets" {
  with_server([sample_targets], () => {
    expect anonymous().get("/services/Mail./targets").body
      == `{"targets":[{"service":"mail","host":"m","port":25,"priority":0,"weight":1}]}`
    expect anonymous().get("/services/web/targets").int_at("targets.size") == 3
    expect anonymous().get("/services/other/targets").int_at("targets.size") == 0
    expect anonymous().get("/services/a..b/targets").text_at("code") == "bad_service"
  })
}

test "resolutions share the lowest tier by weight, with a trickle for weight zero" {
  with_server([sample_targets], () => {
    var counts = Map<Text, Int>()
    for _ in 0..400 {
      counts.increment(anonymous().get("/services/web/resolve").text_at("host"))
    }

    // Of the four draws, a has three and b has one. This allows over four standard deviations.
    expect counts.keys().sorted() == ["a", "b"]
    expect counts.get("b") is some(trickle) and 60 <= trickle <= 140
  })
}

test "a resolution is a whole target, which no cache may keep" {
  with_server([sample_targets], () => {
    reply = anonymous().get("/services/MAIL/resolve")
    expect reply.body == `{"service":"mail","host":"m","port":25,"priority":0,"weight":1}`
    expect reply.header("cache-control") == "no-store"
  })
}

test "a service with no target can't be resolved" {
  with_server([sample_targets], () => {
    reply = anonymous().get("/services/other/resolve")
    expect reply.status() == 404 and reply.text_at("code") == "no_target"
  })
}

test "a resolution sees all of the largest service's targets, wherever the best one sorts" {
  full: Sql = """
    insert into target (service, host, port, priority, weight)
    select 'web', 'h', n, 65535, 65535 from generate_series(1, 10000) n
    """

  with_server([full], () => {
    port = each(1, 5_000, 10_000)
    by_hand("update target set priority = 65534, weight = 0 where port = {port}")
    expect anonymous().get("/services/web/resolve").int_at("port") == port
  })
}

test "a resolution sees no target of a service whose name is only similar" {
  similar: Sql = """
    insert into target (service, host, port, priority, weight) values
      ('w_b', 'mine', 80, 9, 0), ('web', 'w_b', 80, 0, 9), ('w_b.eu', 'a', 80, 0, 9),
      ('eu.w_b', 'a', 80, 0, 9), ('w_', 'a', 80, 0, 9), ('w-b', 'a', 80, 0, 9)
    """

  with_server([similar], () => {
    expect scenes.resolve("w_b") == "mine"
    expect scenes.resolve("w") is none
  })
}

test "a resolution gets 503, and no old answer, while the database can't be reached" {
  with_server([sample_targets], () => {
    expect scenes.resolve("mail") == "m"
    set_peer("sql", :down)
    expect anonymous().get("/services/mail/resolve").status() == 503
    set_peer("sql", :ok)
    expect scenarios.becomes_true(
      1m,
      () => anonymous().get("/services/mail/resolve").status() == 200,
    )
  })
}
