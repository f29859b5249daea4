// Registering and deregistering targets. Each change begins by locking the zone, so changes take
// turns, and what one has checked is still true when it commits.
import json { Json }
import sql { Row }
import server/db { Tx }
import server/http { SignedIn }
import server/verbs { Verbs }
import ./access
import ./names { TargetKey }
import ./target { Priority, Weight }
import ./zone

pub fn add_routes(edit router: http.Router<Text>) {
  router.change("PUT /services/:service/targets/:host/:port", register)
  router.change("DELETE /services/:service/targets/:host/:port", deregister)
}

data Ranking is Json, Row { priority: Priority, weight: Weight }

// The zone's version when the change was done. The listing of that version shows it.
data Done is Json { version: Int }

fn done(edit tx: Tx) -> Done { Done { version: zone.edition_in(edit tx).version } }

fn has_key(key: TargetKey) -> sql.Fragment<access.Targets> {
  "service = {key.service} and host = {key.host} and port = {key.port}"
}

// Every write makes a new version for all resolvers to download, so a repeat writes nothing.
fn register(
  _: SignedIn<Text>,
  edit tx: Tx,
  service: Str,
  host: Str,
  port: Int,
  ranking: Ranking,
) -> Done {
  key = TargetKey.parse(service, host, port)
  targets = access.lock_targets(edit tx)
  match tx.one<Ranking>("select * from {targets} where {has_key(key)}") {
    none => tx.execute("""
      insert into {targets} (service, host, port, priority, weight)
      values ({key.service}, {key.host}, {key.port}, {ranking.priority}, {ranking.weight})
      """)
    some(stored) => if stored != ranking {
      tx.must_change("""
        update {targets} set priority = {ranking.priority}, weight = {ranking.weight}
        where {has_key(key)}
        """)
    }
  }

  done(edit tx)
}

fn deregister(_: SignedIn<Text>, edit tx: Tx, service: Str, host: Str, port: Int) -> Done {
  key = TargetKey.parse(service, host, port)
  targets = access.lock_targets(edit tx)
  tx.must_change("delete from {targets} where {has_key(key)}")
  done(edit tx)
}
