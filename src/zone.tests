import keys
import server/scenarios
import server/test_db
import ./scenes { interrupt, with_server }

with scenarios

// No helper can open the database for this, since its `with` wouldn't apply to a closure.
fn read_snapshot() -> Snapshot {
  with Keys, keys.KeyChecks = scenes.database_keys(), db.Db = test_db.of_scene() { snapshot() }
}

// Holding up each table in turn puts the commit between the two reads, whichever of them is first.
test "a snapshot is wholly from before a change that commits between its reads, or wholly after" {
  with_server([scenes.add_web], () => {
    before = read_snapshot()
    during =
      interrupt(each("zone", "target"), "update target set weight = 9", () => read_snapshot())
    after = read_snapshot()
    expect (before.edition.version, before.targets[0].weight) == (1, 2)
    expect (after.edition.version, after.targets[0].weight) == (2, 9)
    expect during == before or during == after
  })
}
