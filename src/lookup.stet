// What clients ask about one service. These read the database every time, so they never show a
// target that has been deregistered.
import error
import json { Json }
import server/db
import server/http { Anyone }
import server/verbs { Verbs }
import ./access
import ./choice
import ./names { Service }
import ./target { Target }

pub fn add_routes(edit router: http.Router<Text>) {
  router.read("GET /services/:service/targets", list_targets)
  router.read("GET /services/:service/resolve", resolve)
}

fn live_targets(service: Service) -> List<Target> {
  // They're just what the database returned to this call. Nothing is cached, added or dropped.
  claim if succeeds {
    any db.all<Target>(_) returned rows { rows == result }
  }

  db.all<Target>(
    "select * from {access.public_targets()} where service = {service.name} order by host, port"
  )
}

fn uncached(body: Str) -> http.Response {
  claim result.status == 200 and result.bytes() == body.bytes

  http.json(200, body).header("cache-control", "no-store")
}

data TargetList is Json { targets: List<Target> }

fn list_targets(_: Anyone, service: Str) -> http.Response {
  uncached(json.encode(TargetList { targets: live_targets(Service.parse(service)) }))
}

fn resolve(_: Anyone, service: Str) -> http.Response {
  // There's one choice, among all that this request read for the service that it names.
  claim choice.choose.calls.size <= 1
  claim before live_targets(named) { Service.parse(service) returned named }
  claim before choice.choose(live) {
    any live_targets(_) returned rows { rows == live }
  }

  // The reply is that choice. Once the targets are read, it's only refused if there are none.
  claim if succeeds {
    any choice.choose(_) returned some(chosen) {
      result.status == 200 and result.bytes() == json.encode(chosen).bytes
    }
  }

  claim if fails {
    every live_targets(_) returned rows { rows.is_empty() }
  }

  chosen = choice.choose(live_targets(Service.parse(service)))
    else fail error.new(404, "That service has no live target.", code: "no_target")
  uncached(json.encode(chosen))
}
