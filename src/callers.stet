// Signing in. A request holds a short slot meanwhile, which a renewal may need (changes.stet), so
// nothing here waits behind a change.
import tasks
import server/api_keys_sql
import server/auth
import server/db
import server/http
import server/members_sql
import server/slots
import ./access { accounts }
import ./leases
import ./renewals

// A bearer token is a machine's key or an operator's session. A key only works on a route that
// lists the kind "device", so on any other, a SignedIn is an operator.
pub fn identify(request: http.SignInRequest, take by_key: auth.SignIn<Text>) -> auth.SignIn<Text> {
  if by_key is not :unknown or renewals.is_renewal(request.without_body()) { return by_key }
  unless_many_are_stuck(() => members_sql.identify_caller(request, accounts))
}

// ## Keys

// Signing in also records when a key was last used, so keys have connections that no change can
// take. If the key is locked, the library would hold one for 50 ms before it gave up on that, which
// is too long for hundreds of renewals a second.
pub fn open_database() -> db.Database {
  var database = renewals.open_database(max_connections: 4)
  database.lock_timeout = 1ms
  database
}

fn look_up_key(request: http.SignInRequest) -> auth.SignIn<Text> {
  renewals.get_past_silence(() => {
    found = api_keys_sql.by_api_key(request.bearer(), members_sql.account_of)
    if found is :failed(e) { fail e }
    found
  }) catch e {
    :failed(e)
  }
}

// Reads the table of keys, as a lookup does. It finds none.
pub fn rehearse() { _ = api_keys_sql.list_device_keys("{leases.stand_in}") }

pub fn by_key(request: http.SignInRequest) -> auth.SignIn<Text> {
  // A renewal only signs in from within a slot of its limit.
  claim if result is :known(_) {
    renewals.is_renewal returned false or slots.try_run<auth.SignIn<Text>> returned some(_)
  }

  if not renewals.is_renewal(request.without_body()) { return look_up_key(request) }
  renewals.leave_room_for_polls(() => look_up_key(request)) catch e { :failed(e) }
}

// ## Sessions

const stuck_after = 500ms
const stuck = slots.Limit { name: "stuck sign-ins", max_per_key: 64 }

// A lock that shuts out readers of the sessions or the accounts does hold operators up, so only a
// few may wait for one. Any number may be signing in quickly, or a burst of changes would be
// refused.
fn unless_many_are_stuck(sign_in: fn() -> auth.SignIn<Text>) -> auth.SignIn<Text> {
  if slots.try_run(stuck, "all", () => {}) is none { return :down }

  // This ends the sign-in if there's no room for it to be stuck, and otherwise keeps its place.
  tasks.cancel_when(sign_in, () => {
    if tasks.sleep(stuck_after) is :woke {
      _ = slots.try_run(stuck, "all", () => tasks.sleep(forever))
    }
  })
}
