import sql
import server/scenarios { anonymous }
import ./scenes { with_server }

with scenarios

const sample_targets: Sql = """
  insert into target (service, host, port, priority, weight) values
    ('web', 'b', 80, 10, 0), ('web', 'a', 80, 10, 3), ('web', 'spare', 80, 20, 100),
    ('mail', 'm', 25, 0, 1)
  """

test "anyone can list a service's targets" {
  with_server([sample_targets], () => {
    expect anonymous().get("/services/Mail./targets").body
      == `{"targets":[{"service":"mail","host":"m","port":25,"priority":0,"weight":1}]}`
    expect anonymous().get("/services/web/targets").int_at("targets.size") == 3
    expect anonymous().get("/services/other/targets").int_at("targets.size") == 0
    expect anonymous().get("/services/a..b/targets").text_at("code") == "bad_service"
  })
}

test "resolutions share the lowest tier by weight, with a trickle for weight zero" {
  with_server([sample_targets], () => {
    var counts = Map<Text, Int>()
    for _ in 0..400 {
      counts.increment(anonymous().get("/services/web/resolve").text_at("host"))
    }

    // Of the four draws, a has three and b has one. This allows over four standard deviations.
    expect counts.keys().sorted() == ["a", "b"]
    expect counts.get("b") is some(trickle) and 60 <= trickle <= 140
  })
}

test "a resolution is a whole target, which no cache may keep" {
  with_server([sample_targets], () => {
    reply = anonymous().get("/services/MAIL/resolve")
    expect reply.body == `{"service":"mail","host":"m","port":25,"priority":0,"weight":1}`
    expect reply.header("cache-control") == "no-store"
  })
}

test "a service with no target can't be resolved" {
  with_server([sample_targets], () => {
    reply = anonymous().get("/services/other/resolve")
    expect reply.status() == 404 and reply.text_at("code") == "no_target"
  })
}
