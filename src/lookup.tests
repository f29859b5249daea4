import sql
import server/scenarios { anonymous }
import ./scenes { with_server }

with scenarios

const sample_targets: Sql = """
  insert into target (service, host, port, priority, weight) values
    ('web', 'b', 80, 10, 0), ('web', 'a', 80, 10, 3), ('web', 'spare', 80, 20, 100),
    ('mail', 'm', 25, 0, 1)
  """

test "anyone can list a service's targets" {
  with_server([sample_targets], () => {
    expect anonymous().get("/services/Mail./targets").body
      == `{"targets":[{"service":"mail","host":"m","port":25,"priority":0,"weight":1}]}`
    expect anonymous().get("/services/web/targets").int_at("targets.size") == 3
    expect anonymous().get("/services/other/targets").int_at("targets.size") == 0
    expect anonymous().get("/services/a..b/targets").text_at("code") == "bad_service"
  })
}
