// Keeps waiting changes out of the way of renewals and polls.
//
// The server has two pools of slots. A request runs in a long one if its route has a time limit,
// and otherwise in a short one. But it needs a short one to sign in, at least if this copy has
// never seen its caller. So changes wait in long slots, and only in a share of those.
import error
import server/http { Response }
import server/slots
import ./renewals

// These are for each route that writes, unless it has another time limit.
pub const options = http.Options { time_limit: 30s }

// Three quarters of the long slots is more than the half that the library lets wait to be hashed.
pub fn limit() -> slots.Limit {
  capacity = http.capacity() else panic("the server is running")
  slots.Limit { name: "changes", max_per_key: capacity.max_long_running * 3 / 4 }
}

// This is the usual order of a request's steps, except that a change is refused if too many are
// running. A handler can't do that, since its transaction may wait before it's called.
pub data Limited {}

pub Limited is http.Order<Text> {
  fn answer(self, edit arrived: http.Arrived<Text>, steps: http.OrderSteps<Text>) -> Response {
    // Apart from a renewal, a route that writes only replies from within a slot of the limit.
    claim if succeeds {
      any http.Arrived.require_route(_) returned found {
        not found.writes
          or renewals.is_renewal returned true
          or slots.try_run<Response> returned some(_)
      }
    }

    arrived.require_path()
    route = arrived.require_route()
    if not route.writes or renewals.is_renewal(arrived.request()) {
      return arrived.run(steps, route)
    }

    slots.try_run(limit(), "all", () => arrived.run(steps, route))
      else fail error.new(503, "Too many changes are waiting.", code: "busy")
  }
}
