// What clients ask about one service. These read the database every time, so they never show a
// target that has been deregistered.
import json { Json }
import server/db
import server/http { Anyone }
import server/verbs { Verbs }
import ./access
import ./names { Service }
import ./target { Target }

pub fn add_routes(edit router: http.Router<Text>) {
  router.read("GET /services/:service/targets", list_targets)
}

fn live_targets(service: Service) -> List<Target> {
  db.all<Target>(
    "select * from {access.public_targets()} where service = {service.name} order by host, port"
  )
}

data TargetList is Json { targets: List<Target> }

fn list_targets(_: Anyone, service: Str) -> TargetList {
  TargetList { targets: live_targets(Service.parse(service)) }
}
