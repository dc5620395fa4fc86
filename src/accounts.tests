import keys
import server/scenarios { anonymous }
import ./scene { operator, with_server }

with scenarios
with Keys, keys.KeyChecks = scene.fake_keys()

test "the operator adds households and support staff, and no other role" {
  with_server(() => {
    expect anonymous().post("/accounts", `{"name":"ann","role":"household"}`).status() == 401
    expect operator().post("/accounts", `{"name":"ann","role":"household"}`).status() == 201
    expect operator().post("/accounts", `{"name":"sam","role":"support"}`).status() == 201
    expect operator().post("/accounts", `{"name":"eve","role":"operator"}`).status() == 400
    expect operator().post("/accounts", `{"name":"T-1","role":"device"}`).status() == 400
  })
}
