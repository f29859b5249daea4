import sql
import server/scenarios { anonymous }
import ./scenes { by_hand, with_server }

with scenarios

const add_web: Sql =
  "insert into target (service, host, port, priority, weight) values ('web', 'a', 80, 1, 2)"

test "the listing has every target, sorted by service, host and port" {
  with_server(() => {
    expect anonymous().get("/zone").body == `{"version":0,"targets":[]}`

    by_hand("""
      insert into target (service, host, port, priority, weight) values
        ('web', 'b', 80, 1, 0), ('web', 'a', 443, 2, 3), ('web', 'a', 80, 4, 5), ('db', 'z', 1, 6, 7)
      """)

    expect anonymous().get("/zone").body
      == `{"version":1,"targets":[`
        + `{"service":"db","host":"z","port":1,"priority":6,"weight":7},`
        + `{"service":"web","host":"a","port":80,"priority":4,"weight":5},`
        + `{"service":"web","host":"a","port":443,"priority":2,"weight":3},`
        + `{"service":"web","host":"b","port":80,"priority":1,"weight":0}]}`
  })
}

test "every kind of write makes a new version, even by hand" {
  with_server(() => {
    edits: List<Sql> = [
      add_web,
      "update target set weight = 9",
      "delete from target",
      add_web,
      "truncate target",
    ]
    for done, statement in edits {
      by_hand(statement)
      listing = anonymous().get("/zone")
      expect listing.int_at("version") == done + 1
      expect listing.int_at("targets.size") == [1, 1, 0, 1, 0][done]
    }
  })
}

test "a resolver that has the latest listing gets 304 until it changes" {
  with_server(() => {
    resolver = anonymous().with_header("if-none-match", anonymous().get("/zone").header("etag"))
    expect resolver.get("/zone").status() == 304
    by_hand(add_web)
    expect resolver.get("/zone").int_at("targets.size") == 1
  })
}
