// A route under `members.slow` has a time limit, so its requests take the same slots as polls of
// the listing. They keep those while they wait behind other changes.
import error
import server/http { Response }
import server/slots

// Runs a request that has a password, unless such requests hold three quarters of the slots. That's
// more than the half that the library lets wait to be hashed.
pub fn leave_room_for_polls(handle: fn() -> Response fails error.Error) -> Response {
  capacity = http.capacity() else panic("only a handler calls this")
  limit = slots.Limit { name: "passwords", max_per_key: capacity.max_long_running * 3 / 4 }
  slots.try_run(limit, "all", handle)
    else fail error.new(503, "Too many requests with a password are waiting.", code: "busy")
}
