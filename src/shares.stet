// How requests share the server's slots, so that no crowd of one kind shuts out the others.
//
// A slot is room for one request to run. A request takes a long slot if its route has a time limit,
// and otherwise a short one. But it needs a short one to sign in, at least if this copy has never
// seen its caller. So whatever may wait for a lock does that in a long slot, within a share:
//
// - Changes, which are all writes but renewals, may take three quarters of the long slots.
// - Renewals have an eighth to themselves, and may also borrow from the changes' share.
// - That always leaves an eighth for polls of the listing.
//
// An operator's sign-in can wait for a lock too, so only a few of those may keep their short slots.
import error
import tasks
import server/auth { SignIn }
import server/http { Response, SignInRequest }
import server/slots

// These are for each route that writes, unless it has another time limit.
pub const long_slot = http.Options { time_limit: 30s }

// ## The shares

fn long_slots() -> Int {
  (http.capacity() else panic("the server is running")).max_long_running
}

// This is more than the half that the library lets wait to have their passwords hashed.
fn for_changes() -> slots.Limit {
  slots.Limit { name: "changes", max_per_key: long_slots() * 3 / 4 }
}

fn for_renewals() -> slots.Limit {
  slots.Limit { name: "renewals", max_per_key: long_slots() / 8 }
}

const for_stuck_sign_ins = slots.Limit { name: "stuck sign-ins", max_per_key: 64 }

// This goes by the path, since a request signs in before it has a route.
fn is_renewal(request: http.Request) -> Bool { request.path == "/renew" }

// Says that `Limited` runs each of this route's requests as a change.
pub spec fn is_for_changes(route: http.RoutePlan) -> Bool {
  route.writes and not route.text.ends_with(" /renew")
}

fn as_change<R>(step: fn() -> R fails error.Error) -> R {
  slots.try_run(for_changes(), "all", step)
    else fail error.new(503, "Too many changes are waiting.", code: "busy")
}

pub fn as_renewal<R>(step: fn() -> R fails error.Error) -> R {
  if slots.try_run(for_renewals(), "all", step) is some(done) { return done }
  slots.try_run(for_changes(), "all", step)
    else fail error.new(503, "Too many renewals are waiting.", code: "busy")
}

// ## Signing in

pub type Lookup = fn(SignInRequest) -> SignIn<Text>

// Looks the caller up by their key, and then by their session. Only a machine may renew, so a
// renewal never waits for the sessions.
pub fn sign_in(request: SignInRequest, by_key: Lookup, by_session: Lookup) -> SignIn<Text> {
  // A renewal only signs in from within a slot of its limit.
  claim if result is :known(_) {
    is_renewal returned false or slots.try_run<SignIn<Text>> returned some(_)
  }

  if is_renewal(request.without_body()) {
    as_renewal(() => by_key(request)) catch e { :failed(e) }
  } else {
    sign_in_outside_shares(request, by_key, by_session)
  }
}

// The claims in main.stet name this, as the only way to look up a key without a slot of a share.
fn sign_in_outside_shares(
  request: SignInRequest,
  by_key: Lookup,
  by_session: Lookup,
) -> SignIn<Text> {
  found = by_key(request)
  if found is :unknown { unless_many_are_stuck(() => by_session(request)) } else { found }
}

const stuck_after = 500ms

// A lock that shuts out readers of the sessions or the accounts does hold operators up, so only a
// few may wait for one. Any number may be signing in quickly, or a burst of changes would be
// refused.
fn unless_many_are_stuck(look_up: fn() -> SignIn<Text>) -> SignIn<Text> {
  if slots.try_run(for_stuck_sign_ins, "all", () => {}) is none { return :down }

  // This ends the sign-in if there's no room for it to be stuck, and otherwise keeps its place.
  tasks.cancel_when(look_up, () => {
    if tasks.sleep(stuck_after) is :woke {
      _ = slots.try_run(for_stuck_sign_ins, "all", () => tasks.sleep(forever))
    }
  })
}

// ## Running a route

// This is the usual order of a request's steps, except that a change runs within its share. Its
// handler can't see to that, as a renewal's does, since its transaction may wait before it's
// called.
pub data Limited {}

pub Limited is http.Order<Text> {
  fn answer(self, edit arrived: http.Arrived<Text>, steps: http.OrderSteps<Text>) -> Response {
    // Apart from a renewal, a route that writes only replies from within a slot of the limit.
    claim if succeeds {
      any http.Arrived.require_route(_) returned found {
        not found.writes or is_renewal returned true or slots.try_run<Response> returned some(_)
      }
    }

    arrived.require_path()
    route = arrived.require_route()
    if route.writes and not is_renewal(arrived.request()) {
      as_change(() => arrived.run(steps, route))
    } else {
      run_outside_shares(edit arrived, steps, route)
    }
  }
}

// The claims in main.stet name this, as the only way to run a route without a slot of a share.
fn run_outside_shares(
  edit arrived: http.Arrived<Text>,
  steps: http.OrderSteps<Text>,
  route: http.Match,
) -> Response {
  arrived.run(steps, route)
}
