// What clients ask about one service. These read the database every time, so they never show a
// target that has been deregistered.
import error
import json { Json }
import server/db
import server/http { Anyone }
import server/verbs { Verbs }
import ./access
import ./avoid { Avoided }
import ./choice
import ./names { Service }
import ./target { Target }

pub fn add_routes(edit router: http.Router<Text>) {
  router.read("GET /services/:service/targets", list_targets)
  router.read("GET /services/:service/resolve", resolve)
}

fn live_targets(service: Service) -> List<Target> {
  // They're just what the database returned to this call. Nothing is cached, added or dropped.
  claim if succeeds {
    any db.all<Target>(_) returned rows { rows == result }
  }

  db.all<Target>(
    "select * from {access.public_targets()} where service = {service.name} order by host, port"
  )
}

fn uncached(body: Str) -> http.Response {
  claim result.status == 200 and result.bytes() == body.bytes

  http.json(200, body).header("cache-control", "no-store")
}

data TargetList is Json { targets: List<Target> }

fn list_targets(_: Anyone, service: Str) -> http.Response {
  uncached(json.encode(TargetList { targets: live_targets(Service.parse(service)) }))
}

data ResolveQuery is http.Query { avoid: Text = "" }

fn resolve(_: Anyone, service: Str, query: ResolveQuery) -> http.Response {
  // There's one choice, among all that this request read for the service that it names. It
  // avoids just what this request asked to.
  claim choice.choose.calls.size <= 1
  claim before live_targets(named) { Service.parse(service) returned named }
  claim before choice.choose(live, avoided) {
    Avoided.parse(query.avoid) returned avoided
      and any live_targets(_) returned rows { rows == live }
  }

  // The reply is that choice. Once the targets are read, it's only refused if there's no choice.
  claim if succeeds {
    any choice.choose(_, _) returned some(chosen) {
      result.status == 200 and result.bytes() == json.encode(chosen).bytes
    }
  }

  claim if fails {
    choice.choose returned none or every live_targets(_) returned rows { rows.is_empty() }
  }

  avoided = Avoided.parse(query.avoid)
  live = live_targets(Service.parse(service))
  if live.is_empty() {
    fail error.new(404, "That service has no live target.", code: "no_target")
  }

  chosen = choice.choose(live, avoided)
    else fail error.new(404, "Every target in the lowest tier is avoided.", code: "all_avoided")
  uncached(json.encode(chosen))
}
