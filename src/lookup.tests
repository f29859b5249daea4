import sql
import tasks
import server/scenarios { Reply, anonymous, set_peer, wait }
import ./scenes { by_hand, register, with_server }

with scenarios

const sample_targets: Sql = """
  insert into target (service, host, port, priority, weight) values
    ('web', 'b', 80, 10, 0), ('web', 'a', 80, 10, 3), ('web', 'spare', 80, 20, 100),
    ('mail', 'm', 25, 0, 1)
  """

test "anyone can list a service's targets" {
  with_server([sample_targets], () => {
    expect anonymous().get("/services/Mail./targets").body
      == `{"targets":[{"service":"mail","host":"m","port":25,"priority":0,"weight":1}]}`
    expect anonymous().get("/services/web/targets").int_at("targets.size") == 3
    expect anonymous().get("/services/other/targets").int_at("targets.size") == 0
    expect anonymous().get("/services/a..b/targets").text_at("code") == "bad_service"
  })
}

test "resolutions share the lowest tier by weight, with a trickle for weight zero" {
  with_server([sample_targets], () => {
    var counts = Map<Text, Int>()
    for _ in 0..400 {
      counts.increment(anonymous().get("/services/web/resolve").text_at("host"))
    }

    // Of the four draws, a has three and b has one. This allows over four standard deviations.
    expect counts.keys().sorted() == ["a", "b"]
    expect counts.get("b") is some(trickle) and 60 <= trickle <= 140
  })
}

test "a resolution is a whole target, which no cache may keep" {
  with_server([sample_targets], () => {
    reply = anonymous().get("/services/MAIL/resolve")
    expect reply.body == `{"service":"mail","host":"m","port":25,"priority":0,"weight":1}`
    expect reply.header("cache-control") == "no-store"
  })
}

test "a service with no target can't be resolved" {
  with_server([sample_targets], () => {
    reply = anonymous().get("/services/other/resolve")
    expect reply.status() == 404 and reply.text_at("code") == "no_target"
  })
}

test "a resolution sees all of the largest service's targets, wherever the best one sorts" {
  full: Sql = """
    insert into target (service, host, port, priority, weight)
    select 'web', 'h', n, 65535, 65535 from generate_series(1, 10000) n
    """

  with_server([full], () => {
    port = each(1, 5_000, 10_000)
    by_hand("update target set priority = 65534, weight = 0 where port = {port}")
    expect anonymous().get("/services/web/resolve").int_at("port") == port
  })
}

test "a resolution sees no target of a service whose name is only similar" {
  similar: Sql = """
    insert into target (service, host, port, priority, weight) values
      ('w_b', 'mine', 80, 9, 0), ('web', 'w_b', 80, 0, 9), ('w_b.eu', 'a', 80, 0, 9),
      ('eu.w_b', 'a', 80, 0, 9), ('w_', 'a', 80, 0, 9), ('w-b', 'a', 80, 0, 9)
    """

  with_server([similar], () => {
    expect scenes.resolve("w_b") == "mine"
    expect scenes.resolve("w") is none
  })
}

test "a resolution gets 503, and no old answer, while the database can't be reached" {
  with_server([sample_targets], () => {
    expect scenes.resolve("mail") == "m"
    set_peer("sql", :down)
    expect anonymous().get("/services/mail/resolve").status() == 503
    set_peer("sql", :ok)
    expect scenarios.becomes_true(
      1m,
      () => anonymous().get("/services/mail/resolve").status() == 200,
    )
  })
}

// ## Avoiding targets

fn ask(query: Str, service: Str = "web") -> Reply {
  anonymous().get("/services/{service}/resolve?{query}")
}

// Returns the host and port that a resolution gives, or else the code of its 404.
fn answer(query: Str, service: Str = "web") -> Text {
  reply = ask(query, service)
  if reply.status() == 404 { return reply.text_at("code") }
  "{reply.text_at("host")}:{reply.int_at("port")}"
}

// Each of `targets` is a host and a port, as in "a/1".
fn with_web(targets: [Str], scene: fn()) {
  with_server(() => {
    admin = scenes.log_in("admin")
    for target in targets { expect register(admin, "web", target).status() == 200 }
    scene()
  })
}

test "a client that tries again gets the other target, and nobody else notices" {
  with_server(() => {
    admin = scenes.log_in("admin")
    _ = register(admin, "web", "a/1", weight: 90)
    _ = register(admin, "web", "b/1", weight: 10)
    resolver = anonymous().with_header("if-none-match", scenes.listing().header("etag"))

    var heavy = 0
    for _ in 0..200 {
      expect ask("avoid=a:1").body
        == `{"service":"web","host":"b","port":1,"priority":0,"weight":10}`
      if scenes.resolve("web") == "a" { heavy += 1 }
    }

    expect 160 <= heavy <= 198  // That's over four standard deviations either side of 180.
    expect scenes.hosts_at(2) == ["a", "b"]
    expect resolver.get("/zone").status() == 304
  })
}

test "clients that avoid different targets at once each get their own answer" {
  with_web(["a/1", "b/1", "c/1"], () => {
    asked: [(Str, Str)] = [
      ("avoid=b:1,c:1", "a:1"),
      ("avoid=a:1,c:1", "b:1"),
      ("avoid=a:1,b:1", "c:1"),
      ("avoid=a:1,b:1,c:1", "all_avoided"),
    ]

    _ = tasks.map_index(12, n => {
      (query, expected) = asked[n % asked.size]
      for _ in 0..5 { expect answer(query) == expected }
    })
  })
}

test "a target is avoided however its host is spelled, and the value may be percent-encoded" {
  with_web(["db1.internal/5432", "db1.internal/5433", "2001:db8::1/5432", "10.0.0.5/5432"], () => {
    plain = "DB1.Internal.:5432,[2001:DB8:0::1]:5432,[::ffff:10.0.0.5]:5432"
    encoded = plain.replace(":", "%3A").replace(",", "%2C").replace("[", "%5B").replace("]", "%5d")
    for _ in 0..30 {
      expect answer("avoid={plain}") == "db1.internal:5433"
      expect answer("avoid={encoded}") == "db1.internal:5433"
    }
  })
}

test "a row that's spelled by hand can be resolved and avoided, but not deregistered" {
  with_server(["insert into target values ('db', 'DB1.Internal', 1, 0, 1)"], () => {
    expect scenes.resolve("db") == "DB1.Internal"
    expect scenes.deregister(scenes.log_in("admin"), "db", "DB1.Internal/1").status() == 404
    refusal = ask("avoid=db1.internal:1", "db")
    expect (refusal.status(), refusal.text_at("code")) == (404, "all_avoided")
  })
}

test "an entry that matches nothing is harmless, and so are other parameters" {
  with_web(["a/1"], () => {
    _ = register(scenes.log_in("admin"), "api", "b/1")
    for query in ["avoid=b:1", "avoid=a:2", "avoid=", "avoid", "other=a:1", "Avoid=a:1"] {
      expect (query, answer(query)) == (query, "a:1")
    }

    for other in ["x=1&x=2", "x=%ff", "%ff=1", "x=%zz", "%=%", "=&&", "avoid[]=b", "avoid.x=b"] {
      expect (other, answer(other)) == (other, "a:1")
      expect (other, answer("{other}&avoid=a:1")) == (other, "all_avoided")
    }
  })
}

test "avoiding every target gets all_avoided, unless there are none" {
  with_web(["a/1", "b/1"], () => {
    expect answer("avoid=a:1,b:1,a:1") == "all_avoided"
    expect answer("avoid=b:1") == "a:1"
    expect answer("avoid=a:1", "none") == "no_target"
  })
}

test "avoiding the whole of the lowest tier doesn't lead to a standby" {
  with_server([sample_targets], () => {
    expect answer("avoid=a:80,spare:80") == "b:80"
    expect answer("avoid=a:80,b:80") == "all_avoided"
    by_hand("delete from target where priority = 10")
    expect answer("avoid=a:80,b:80") == "spare:80"
  })
}

test "a malformed entry, a 21st or a second list gets 400, whatever is registered" {
  with_web(["a/1"], () => {
    twenty = List.filled_by(20, n => "b:{n + 1}").join(",")
    expect answer("avoid={twenty}") == "a:1"

    malformed: [Str] = ["b", "b:", ":1", "b:0", "b:65536", "b:x", "b:1,", "10.1:80", "[b]:1"]
    others: [Str] = ["2001:db8::1:443", "{twenty},b:21", "b%ff:1", "b%zz:1", "b%00:1", "b%253A1"]
    twice: [Str] = ["b:1&avoid=c:1", "b:1&avoid=b:1", "&avoid=a:1", "a:1&avoid=", "&avoid="]
    for service in ["web", "none"] {
      for value in malformed + others + twice {
        expect (value, ask("avoid={value}", service).status()) == (value, 400)
      }
    }
  })
}

test "a target that has expired is no longer there to fall back on" {
  scenes.with_fleet(fleet => {
    _ = scenes.lease(fleet.one, "a/1", 3)
    _ = register(fleet.one, "web", "b/1")
    expect answer("avoid=b:1") == "a:1"
    wait(6s)
    expect answer("avoid=b:1") == "all_avoided"
    expect answer("avoid=a:1") == "b:1"
  })
}
