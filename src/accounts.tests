import keys
import server/scenarios { anonymous }
import ./scenes { admin, census_body, researcher, test_keys, with_server }

with scenarios
with Keys, keys.KeyChecks = test_keys()

test "only admins hand out tokens, and a new token ends the last one" {
  with_server(() => {
    rhys = researcher()
    expect rhys.post("/accounts", `{"name":"eve","role":"admin"}`).status() == 403
    expect rhys.post("/accounts/2/token", "").status() == 403
    expect anonymous().post("/accounts/2/token", "").status() == 401
    expect admin().post("/accounts/2/token", "").status() == 201
    expect rhys.post("/censuses", census_body("Eastmarch 1851", "1851-03-30")).status() == 401
  })
}
