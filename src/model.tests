// Runs generated requests on both the server and a plain list, and compares them after each one.
// Then it retries them all. There are few names, so that requests often meet on the same target.
import json { Json }
import server/scenarios { Reply, TestClient, anonymous }
import ./scenes { with_server }

with scenarios

type Service = web | mail
type Host = a | b
type Machine = first | second
type Caller = operator | machine(Machine) | stranger
type Small = Int where 0 <= it <= 1

data Place { service: Service, host: Host, port: Small }

type Step =
  | register(Caller, Place, priority: Small, weight: Small)
  | deregister(Caller, Place)
  | enroll(Machine, only: Service?)
  | rekey(Machine)
  | replace(Machine)  // removes it, and enrolls another of the same name

type Steps = List<Step> where it.size <= 24

// ## The model, from SPEC.md and NOTES.md

data Entry { place: Place, priority: Int, weight: Int, owner: Caller }

// `only` has the one service of each machine that isn't enrolled for both.
data Model { entries: List<Entry> = [], version: Int = 0, only: List<Service?> = [none, none] }

fn Model.remove_where(edit self, is_lost: fn(Entry) -> Bool) {
  if @entries.any(is_lost) { @version += 1 }
  @entries.retain(entry => not is_lost(entry))
}

fn Model.register(edit self, new: Entry) -> Int {
  if new.owner is :stranger { return 401 }
  if new.owner is :machine(machine) and @only[Int(machine)] is some(service) {
    if service != new.place.service { return 403 }
  }

  at = @entries.find_where(entry => entry.place == new.place) else {
    @entries.push(new)
    @version += 1
    return 200
  }

  if new.owner != :operator and new.owner != @entries[at].owner { return 403 }
  changed = Entry { ..new, owner: @entries[at].owner }
  if changed != @entries[at] { @version += 1 }
  @entries[at] = changed
  200
}

fn Model.deregister(edit self, caller: Caller, place: Place) -> Int {
  if caller is :stranger { return 401 }
  found = @entries.first_where(entry => entry.place == place) else return 404
  if caller != :operator and caller != found.owner { return 403 }
  @remove_where(entry => entry.place == place)
  200
}

// Returns the status that the server has to answer with.
fn Model.apply(edit self, step: Step) -> Int {
  match step {
    :register(owner, place, priority, weight) => @register(Entry { place, priority, weight, owner })
    :deregister(caller, place) => @deregister(caller, place)
    :enroll(machine, only) => {
      @only[Int(machine)] = only
      @remove_where(entry => {
        entry.owner == :machine(machine) and only is some(kept) and entry.place.service != kept
      })

      204
    }
    :rekey(_) => 201
    :replace(machine) => {
      @only[Int(machine)] = none
      @remove_where(entry => entry.owner == :machine(machine))
      204
    }
  }
}

data Shown is Json { service: Text, host: Text, port: Int, priority: Int, weight: Int }

fn Model.shown(self) -> List<Shown> {
  @entries
    .map(entry => Shown {
      service: entry.place.service.name,
      host: entry.place.host.name,
      port: 80 + entry.place.port,
      priority: entry.priority,
      weight: entry.weight,
    })
    .sorted_by(shown => (shown.service[..], shown.host[..], shown.port))
}

// ## The server

data Clients { admin: TestClient, machines: List<TestClient> }

fn add_machine(admin: TestClient, machine: Machine) -> TestClient {
  scenes.add_machine(admin, machine.name, ["web", "mail"])
}

fn Clients.of(self, caller: Caller) -> TestClient {
  match caller {
    :operator => @admin
    :machine(machine) => @machines[Int(machine)]
    :stranger => anonymous()
  }
}

fn Step.caller(self) -> Caller {
  if self is :register(caller, _, _, _) | :deregister(caller, _) { caller } else { :operator }
}

fn Place.target(self) -> Text { "{@host.name}/{80 + @port}" }

// Sends the step's request with the credentials that its caller has now.
fn Clients.send(self, step: Step, idempotency_key: Str) -> Reply {
  client = @of(step.caller()).with_header("idempotency-key", idempotency_key)
  match step {
    :register(_, place, priority, weight) =>
      scenes.register(client, place.service.name, place.target(), priority, weight)
    :deregister(_, place) => scenes.deregister(client, place.service.name, place.target())
    :enroll(machine, some(only)) => scenes.enroll(client, machine.name, [only.name])
    :enroll(machine, none) => scenes.enroll(client, machine.name, ["web", "mail"])
    :rekey(machine) => scenes.request_key(client, machine.name)
    :replace(machine) => client.delete("/machines/{machine.name}")
  }
}

fn compare(model: Model) {
  listing = scenes.listing()
  expect listing.int_at("version") == model.version
  expect listing.json_at("targets") == json.encode(model.shown())

  for service in Service.all {
    live = model.shown().filter(shown => shown.service == service.name)
    path = "/services/{service.name}"
    expect anonymous().get("{path}/targets").json_at("targets") == json.encode(live)

    reply = anonymous().get("{path}/resolve")
    expect reply.status() == if live.is_empty() { 404 } else { 200 }
    if not live.is_empty() {
      chosen = json.decode<Shown>(reply.body)
      expect live.has(chosen) and live.all(other => chosen.priority <= other.priority)
    }
  }
}

data Sent { step: Step, idempotency_key: Text, reply: Reply }

// Whatever has happened since, a retry changes nothing. It gets the first answer, unless that had a
// machine's key in it.
fn retry(clients: Clients, first: Sent, model: Model) {
  again = clients.send(first.step, first.idempotency_key)
  if first.step is :rekey(_) {
    expect again.text_at("code") == "already_done"
  } else {
    expect (again.status(), again.body) == (first.reply.status(), first.reply.body)
  }

  expect scenes.listing().int_at("version") == model.version
}

fn play(steps: [Step]) {
  with_server(() => {
    admin = scenes.log_in("admin")
    var clients = Clients { admin, machines: Machine.all.map(each => add_machine(admin, each)) }
    var model = Model {}, history = List<Sent>()
    for at, step in steps {
      idempotency_key = "step-{at}"
      reply = clients.send(step, idempotency_key)
      expect reply.status() == model.apply(step)
      if reply.status() == 200 { expect reply.int_at("version") == model.version }

      match step {
        :rekey(machine) => clients.machines[Int(machine)] = scenes.as_machine(machine.name, reply)
        :replace(machine) => {
          clients.machines[Int(machine)] = add_machine(admin, machine)

          // The machine that sent those is gone.
          history.retain(sent => sent.step.caller() != :machine(machine))
        }
        else => {}
      }

      compare(model)
      history.push(Sent { step, idempotency_key, reply })
    }

    for first in history { retry(clients, first, model) }
    compare(model)
  })
}

test "the server agrees with a plain list" (steps: Steps) {
  set_time_limit(120s)
  play(steps)
}

// Each of the other targets differs from the first in just one part of its key.
test "each caller changes just what it may, of each owner's targets, and leaves the rest alone" {
  owner = each(Caller.operator, :machine(:first))
  caller = each(Caller.operator, :machine(:first), :machine(:second), :stranger)
  place = Place { service: :web, host: :a, port: 0 }
  others = [
    Place { ..place, service: :mail },
    Place { ..place, host: :b },
    Place { ..place, port: 1 },
  ]

  var steps: List<Step> = others.map(other => Step.register(:machine(:second), other, 1, 1))
  steps.append([
    :register(owner, place, 1, 1),
    :register(caller, place, 1, 1),
    :register(caller, place, 0, 0),
    :deregister(caller, place),
    :enroll(:second, :mail),
    :register(caller, place, 0, 1),
    :replace(:first),
  ])
  play(steps)
}

test "a retry undoes nothing, however many keys its machine has had since" {
  box = Caller.machine(:first)
  (stopped, running) =
    (Place { service: :web, host: :a, port: 0 }, Place { service: :web, host: :b, port: 0 })
  play([
    :register(box, stopped, 0, 1),
    :register(box, running, 0, 0),
    :rekey(:first),
    :deregister(box, stopped),
    :deregister(box, running),
    :rekey(:first),
    :register(box, running, 1, 1),
    :rekey(:first),
    :rekey(:first),
  ])
}

test "a retry of a refused change is still refused once it would be allowed" {
  (box, place) = (Caller.machine(:first), Place { service: :web, host: :a, port: 0 })
  play([
    :deregister(box, place),
    :register(:operator, place, 0, 1),
    :register(box, place, 0, 0),
    :deregister(box, place),
    :deregister(:operator, place),
    :enroll(:first, :mail),
    :register(box, place, 1, 0),
    :enroll(:first, none),
    :register(box, place, 1, 1),
  ])
}
