// Who may change which targets.
import error
import ./target { Lease }

pub type Actor = operator | machine(id: Int, services: List<Text>)

pub fn Actor.machine_id(self) -> Int? {
  if self is :machine(id, _) { id } else { none }
}

// A machine may only register for the services that it's enrolled for.
pub fn check_service(actor: Actor, service: Text) {
  claim fails == (actor is :machine(_, services) and not services.has(service))

  :machine(_, services) = actor else return
  if not services.has(service) {
    fail error.new(403, "This machine isn't enrolled for that service.", code: "not_enrolled")
  }
}

// A machine may only change a target that it registered. `owner` is none if an operator did.
pub fn check_owner(actor: Actor, owner: Int?) {
  claim fails == (actor is :machine(id, _) and owner != id)

  :machine(id, _) = actor else return
  if owner != id {
    fail error.new(403, "Someone else registered that target.", code: "not_yours")
  }
}

// Only a machine can renew a lease, so only a machine may ask for one.
pub fn check_lease(actor: Actor, lease: Lease?) {
  claim fails == (actor is :operator and lease is not none)

  if actor is :operator and lease is not none {
    fail error.new(400, "Only a machine's registration may have a lease.", code: "bad_lease")
  }
}
