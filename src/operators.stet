// Operators log in with a password. An admin is an operator who also adds and removes the others.
import json { Json }
import server/account
import server/db { Tx }
import server/http { Anyone, Attempt, NoLimit, Request, Response, SignedIn, Staff }
import server/idempotency_sql
import server/members
import server/members_sql
import server/verbs { Verbs }
import ./access { accounts }
import ./retries
import ./shares

pub fn add_routes(edit router: http.Router<Text>) {
  add_password_routes(edit router)
  router.read("GET /operators", list_operators)
  router.with(shares.long_slot, group => {
    group.write("POST /logout", log_out)
    group.change("DELETE /operators/:id", remove_operator)
  })
}

fn add_password_routes(edit router: http.Router<Text>) {
  claim before http.Router.adds(_, route, _) { shares.is_for_changes(route) }

  router.with(members.slow, group => {
    group.write("POST /login", log_in)
    group.write("POST /password", change_password)
    group.write("POST /operators", add_operator)
  })
}

// The library slows down whoever guesses at passwords.
fn log_in(_: Anyone<NoLimit>, request: Request) -> Response {
  members.log_in_by_name(request, accounts)
}

fn log_out(caller: SignedIn<Text>, request: Request) -> Response {
  members.log_out(request, caller, accounts)
}

data PasswordChange is Json { password: account.Password, new_password: account.Password }

// All of the operator's sessions end, and the reply has the token of a new one.
fn change_password(caller: SignedIn<Text>, request: Request, change: PasswordChange) -> Response {
  members.new_password(
    request,
    caller,
    change.password,
    change.new_password,
    accounts,
    (_, member) => { member.to_response() },
  )
}

data NewOperator is Json { name: Text, password: Text, admin_password: account.Password }

// An operator outlasts the session that added them, so this asks for the admin's password.
fn add_operator(admin: Staff<Text>, request: Request, new: NewOperator) -> Response {
  caller = http.caller_of_staff(admin)
  members.confirm_caller(request, caller, new.admin_password, accounts)
  password = members.hash_password(new.password, accounts)
  idempotency_sql.write(request, caller, tx => {
    members.add_account(edit tx, new.name, password, accounts).to_member().to_response(201)
  })
}

data OperatorList is Json { operators: List<members.Member> }

fn list_operators(_: Staff<Text>) -> OperatorList {
  OperatorList { operators: members_sql.list().items }
}

// This gets 403 unless the admin's role is higher, which means that they came later (admins.stet).
fn remove_operator(admin: Staff<Text>, edit tx: Tx, id: Str) -> Attempt<()> {
  retries.attempt(edit tx, same => {
    members.remove_account(edit same, id, members.as_staff(admin), accounts)
  })
}
