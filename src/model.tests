// Runs generated requests on both the server and a plain list, and compares them after each one.
// Then it retries them all. There are few names, so that requests often meet on the same target.
// Time passes between some of them.
import json { Json }
import server/scenarios { Reply, TestClient, anonymous }
import ./scenes { with_server }

with scenarios

type Service = web | mail
type Host = a | b
type Machine = first | second
type Caller = operator | machine(Machine) | stranger
type Small = Int where 0 <= it <= 1

data Place { service: Service, host: Host, port: Small }

table Length | seconds: Int {
  short      | 8
  long       | 13
}

type Step =
  | register(Caller, Place, priority: Small, weight: Small)
  | lease(Caller, Place, Length)  // registers it with priority 0 and weight 1
  | renew(Caller)
  | deregister(Caller, Place)
  | enroll(Machine, only: Service?)
  | rekey(Machine)
  | replace(Machine)  // removes it, and enrolls another of the same name

type Event = request(Step) | wait | outage
type Events = List<Event> where it.size <= 24

// ## The model, from SPEC.md, NOTES.md and README.md

data Lease { seconds: Int, began: Moment }

fn Lease.end(self) -> Moment { @began + Duration.from_seconds(@seconds) }

data Entry { place: Place, priority: Int, weight: Int, owner: Caller, lease: Lease? = none }

// `only` has the one service of each machine that isn't enrolled for both.
data Model { entries: List<Entry> = [], version: Int = 0, only: List<Service?> = [none, none] }

fn Model.remove_where(edit self, is_lost: fn(Entry) -> Bool) {
  if @entries.any(is_lost) { @version += 1 }
  @entries.retain(entry => not is_lost(entry))
}

fn Model.register(edit self, new: Entry) -> Int {
  if new.owner is :stranger { return 401 }
  if new.owner is :operator and new.lease is not none { return 400 }
  if new.owner is :machine(machine) and @only[Int(machine)] is some(service) {
    if service != new.place.service { return 403 }
  }

  at = @entries.find_where(entry => entry.place == new.place) else {
    @entries.push(new)
    @version += 1
    return 200
  }

  if new.owner != :operator and new.owner != @entries[at].owner { return 403 }
  changed = Entry { ..new, owner: @entries[at].owner, lease: @entries[at].lease }
  if changed != @entries[at] { @version += 1 }
  @entries[at] = changed
  if new.owner != :operator { @entries[at].lease = new.lease }
  200
}

fn Model.start_afresh(edit self, is_chosen: fn(Entry) -> Bool) {
  for edit entry in @entries {
    if is_chosen(entry) and edit entry.lease is some(lease) { lease.began = Clock.now() }
  }
}

// Returns how many targets expired.
fn Model.expire(edit self) -> Int {
  before = @entries.size
  @remove_where(entry => entry.lease is some(lease) and lease.end() <= Clock.now())
  before - @entries.size
}

// A target may stay for 2 seconds after its lease, and a step with its checks takes less than that.
fn Model.is_uncertain(self) -> Bool {
  @entries.any(entry => entry.lease is some(lease) and (lease.end() - Clock.now()).abs() <= 2s)
}

fn Model.deregister(edit self, caller: Caller, place: Place) -> Int {
  if caller is :stranger { return 401 }
  found = @entries.first_where(entry => entry.place == place) else return 404
  if caller != :operator and caller != found.owner { return 403 }
  @remove_where(entry => entry.place == place)
  200
}

// Returns the status that the server has to answer with.
fn Model.apply(edit self, step: Step) -> Int {
  match step {
    :register(owner, place, priority, weight) => @register(Entry { place, priority, weight, owner })
    :lease(owner, place, length) => @register(Entry {
      place,
      priority: 0,
      weight: 1,
      owner,
      lease: Lease { seconds: length.seconds, began: Clock.now() },
    })
    :renew(:operator | :stranger) => 401
    :renew(machine) => {
      @start_afresh(entry => entry.owner == machine)
      200
    }
    :deregister(caller, place) => @deregister(caller, place)
    :enroll(machine, only) => {
      @only[Int(machine)] = only
      @remove_where(entry => {
        entry.owner == :machine(machine) and only is some(kept) and entry.place.service != kept
      })

      204
    }
    :rekey(_) => 201
    :replace(machine) => {
      @only[Int(machine)] = none
      @remove_where(entry => entry.owner == :machine(machine))
      204
    }
  }
}

data Shown is Json { service: Text, host: Text, port: Int, priority: Int, weight: Int }

fn Model.shown(self) -> List<Shown> {
  @entries
    .map(entry => Shown {
      service: entry.place.service.name,
      host: entry.place.host.name,
      port: 80 + entry.place.port,
      priority: entry.priority,
      weight: entry.weight,
    })
    .sorted_by(shown => (shown.service[..], shown.host[..], shown.port))
}

data Held { service: Text, host: Text, port: Int, lease: Int?, seconds_left: Int? }
Held is Json

// Returns a machine's targets in the listing's order.
fn Model.held_by(self, machine: Caller) -> List<Held> {
  @entries
    .filter(entry => entry.owner == machine)
    .map(entry => Held {
      service: entry.place.service.name,
      host: entry.place.host.name,
      port: 80 + entry.place.port,
      lease: entry.lease?.seconds,
      seconds_left: entry.lease.map(lease => (lease.end() - Clock.now()).seconds()),
    })
    .sorted_by(held => (held.service[..], held.host[..], held.port))
}

// ## The server

data Clients { admin: TestClient, machines: List<TestClient> }

fn add_machine(admin: TestClient, machine: Machine) -> TestClient {
  scenes.add_machine(admin, machine.name, ["web", "mail"])
}

fn Clients.of(self, caller: Caller) -> TestClient {
  match caller {
    :operator => @admin
    :machine(machine) => @machines[Int(machine)]
    :stranger => anonymous()
  }
}

fn Step.caller(self) -> Caller {
  match self {
    :register(caller, _, _, _) | :lease(caller, _, _) | :renew(caller) | :deregister(caller, _) =>
      caller
    :enroll(_, _) | :rekey(_) | :replace(_) => :operator
  }
}

fn Place.target(self) -> Text { "{@host.name}/{80 + @port}" }

// Sends the step's request with the credentials that its caller has now.
fn Clients.send(self, step: Step, idempotency_key: Str) -> Reply {
  client = @of(step.caller()).with_header("idempotency-key", idempotency_key)
  match step {
    :register(_, place, priority, weight) =>
      scenes.register(client, place.service.name, place.target(), priority, weight)
    :lease(_, place, length) =>
      scenes.lease(client, place.target(), length.seconds, place.service.name)
    :renew(_) => scenes.renew(client)
    :deregister(_, place) => scenes.deregister(client, place.service.name, place.target())
    :enroll(machine, some(only)) => scenes.enroll(client, machine.name, [only.name])
    :enroll(machine, none) => scenes.enroll(client, machine.name, ["web", "mail"])
    :rekey(machine) => scenes.request_key(client, machine.name)
    :replace(machine) => client.delete("/machines/{machine.name}")
  }
}

fn held_in(reply: Reply) -> List<Held> { json.decode<List<Held>>(reply.json_at("targets")) }

fn without_time(targets: [Held]) -> List<Held> {
  targets.map(held => Held { ..copy held, seconds_left: none })
}

fn compare_leases(admin: TestClient, model: Model) {
  for machine in Machine.all {
    shown = held_in(admin.get("/machines/{machine.name}/targets"))
    expected = model.held_by(:machine(machine))
    expect without_time(shown) == without_time(expected)

    // The model rounds down, and only knows when a lease began to within a request's time.
    for at, held in expected {
      left = held.seconds_left else continue
      expect shown[at].seconds_left is some(seconds) and left <= seconds <= left + 2
    }
  }
}

// Resolves as a client that can't connect to anything. It has to be sent to each target of the
// lowest tier once, and to no other, before it's refused.
fn compare_resolutions(service: Service, live: [Shown]) {
  var untried = live.filter(shown => live.all(other => shown.priority <= other.priority))
  var tried = List<Text>()
  loop {
    query = if tried.is_empty() { "" } else { "?avoid={tried.join(",")}" }
    reply = anonymous().get("/services/{service.name}/resolve{query}")
    if untried.is_empty() {
      expect reply.status() == 404
      expect reply.text_at("code") == if live.is_empty() { "no_target" } else { "all_avoided" }
      return
    }

    expect reply.status() == 200
    chosen = json.decode<Shown>(reply.body)
    expect untried.has(chosen)
    untried.retain(shown => shown != chosen)
    tried.push("{chosen.host}:{chosen.port}")
  }
}

fn compare(admin: TestClient, model: Model) {
  compare_leases(admin, model)
  listing = scenes.listing()
  expect listing.int_at("version") == model.version
  expect listing.json_at("targets") == json.encode(model.shown())

  for service in Service.all {
    live = model.shown().filter(shown => shown.service == service.name)
    path = "/services/{service.name}"
    expect anonymous().get("{path}/targets").json_at("targets") == json.encode(live)
    compare_resolutions(service, live)
  }
}

data Sent { step: Step, idempotency_key: Text, reply: Reply }

// Whatever has happened since, a retry changes nothing. It gets the first answer, unless that had a
// machine's key in it.
fn retry(clients: Clients, first: Sent, model: Model) {
  again = clients.send(first.step, first.idempotency_key)
  if first.step is :rekey(_) {
    expect again.text_at("code") == "already_done"
  } else {
    expect (again.status(), again.body) == (first.reply.status(), first.reply.body)
  }

  expect scenes.listing().int_at("version") == model.version
}

// Waits until it's certain which targets are left.
fn catch_up(edit model: Model) {
  while model.is_uncertain() { scenarios.wait(500ms) }

  // Targets that expire together may share a version, or each make one.
  before = model.version
  expired = model.expire()
  version = scenes.listing().int_at("version")
  expect model.version <= version <= before + expired
  model.version = version
}

fn play_events(events: [Event]) {
  with_server(() => {
    admin = scenes.log_in("admin")
    var clients = Clients { admin, machines: Machine.all.map(each => add_machine(admin, each)) }
    var model = Model {}, history = List<Sent>()
    for at, event in events {
      if event is :wait { scenarios.wait(5s) }
      catch_up(edit model)
      if event is :outage {
        scenarios.kill()
        scenarios.wait(5s)
        scenarios.start([])
        model.start_afresh(_ => true)
      }

      :request(step) = event else {
        compare(admin, model)
        continue
      }

      idempotency_key = "step-{at}"
      reply = clients.send(step, idempotency_key)
      expect reply.status() == model.apply(step)
      if reply.status() == 200 {
        if step is :renew(machine) {
          expect held_in(reply) == without_time(model.held_by(machine))
        } else {
          expect reply.int_at("version") == model.version
        }
      }

      match step {
        :rekey(machine) => clients.machines[Int(machine)] = scenes.as_machine(machine.name, reply)
        :replace(machine) => {
          clients.machines[Int(machine)] = add_machine(admin, machine)

          // The machine that sent those is gone.
          history.retain(sent => sent.step.caller() != :machine(machine))
        }
        else => {}
      }

      compare(admin, model)
      if step is not :renew(_) { history.push(Sent { step, idempotency_key, reply }) }
    }

    for first in history {
      catch_up(edit model)
      retry(clients, first, model)
    }

    catch_up(edit model)
    compare(admin, model)
  })
}

fn play(steps: [Step]) { play_events(steps.map(step => Event.request(step))) }

test "the server agrees with a plain list" (events: Events) {
  set_time_limit(120s)
  play_events(events)
}

// Few generated runs would reach a running lease, so these all begin with three.
test "the server agrees with a plain list while leases are running" (events: Events) {
  set_time_limit(120s)
  (first, second, place) =
    (Caller.machine(:first), Caller.machine(:second), Place { service: :web, host: :a, port: 0 })
  leased: List<Event> = [
    :request(:lease(first, place, :short)),
    :request(:lease(first, Place { ..place, service: :mail }, :long)),
    :request(:lease(second, Place { ..place, host: :b }, :short)),
    :wait,
  ]

  play_events(leased + events + [Event.wait])
}

// Each of the other targets differs from the first in just one part of its key.
test "each caller changes just what it may, of each owner's targets, and leaves the rest alone" {
  owner = each(Caller.operator, :machine(:first))
  caller = each(Caller.operator, :machine(:first), :machine(:second), :stranger)
  place = Place { service: :web, host: :a, port: 0 }
  others = [
    Place { ..place, service: :mail },
    Place { ..place, host: :b },
    Place { ..place, port: 1 },
  ]

  var steps: List<Step> = others.map(other => Step.register(:machine(:second), other, 1, 1))
  steps.append([
    :register(owner, place, 1, 1),
    :register(caller, place, 1, 1),
    :register(caller, place, 0, 0),
    :deregister(caller, place),
    :enroll(:second, :mail),
    :register(caller, place, 0, 1),
    :replace(:first),
  ])
  play(steps)
}

test "a retry undoes nothing, however many keys its machine has had since" {
  box = Caller.machine(:first)
  (stopped, running) =
    (Place { service: :web, host: :a, port: 0 }, Place { service: :web, host: :b, port: 0 })
  play([
    :register(box, stopped, 0, 1),
    :register(box, running, 0, 0),
    :rekey(:first),
    :deregister(box, stopped),
    :deregister(box, running),
    :rekey(:first),
    :register(box, running, 1, 1),
    :rekey(:first),
    :rekey(:first),
  ])
}

test "a retry of a refused change is still refused once it would be allowed" {
  (box, place) = (Caller.machine(:first), Place { service: :web, host: :a, port: 0 })
  play([
    :deregister(box, place),
    :register(:operator, place, 0, 1),
    :register(box, place, 0, 0),
    :deregister(box, place),
    :deregister(:operator, place),
    :enroll(:first, :mail),
    :register(box, place, 1, 0),
    :enroll(:first, none),
    :register(box, place, 1, 1),
  ])
}
