// Finds out who is calling. A bearer token is a machine's key or an operator's session. A key only
// works on a route that lists the kind "device", so on any other, a SignedIn is an operator.
import server/api_keys_sql
import server/auth
import server/http
import server/members_sql
import ./access { accounts }
import ./pools

pub fn by_key(request: http.SignInRequest) -> auth.SignIn<Text> {
  pools.get_past_silence(() => {
    found = api_keys_sql.by_api_key(request.bearer(), members_sql.account_of)
    if found is :failed(e) { fail e }
    found
  }) catch e {
    :failed(e)
  }
}

pub fn by_session(request: http.SignInRequest) -> auth.SignIn<Text> {
  members_sql.identify_caller(request, accounts)
}
