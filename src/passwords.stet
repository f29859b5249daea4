// A route under `members.slow` has a time limit, so its requests take the same slots as polls of
// the listing. They keep those while they wait behind other changes.
import error
import server/http { Response }
import server/slots

// Three quarters of the slots is more than the half that the library lets wait to be hashed.
pub fn limit() -> slots.Limit {
  capacity = http.capacity() else panic("only a request calls this")
  slots.Limit { name: "passwords", max_per_key: capacity.max_long_running * 3 / 4 }
}

// Runs a request that has a password, unless too many are running.
pub fn leave_room_for_polls(handle: fn() -> Response fails error.Error) -> Response {
  slots.try_run(limit(), "all", handle)
    else fail error.new(503, "Too many requests with a password are waiting.", code: "busy")
}
