import keys
import server/scenarios { anonymous }
import ./scene { add_household, add_support, operator, with_server }

with scenarios
with Keys, keys.KeyChecks = scene.fake_keys()

test "the operator adds households and support staff, and no other role" {
  with_server(() => {
    expect anonymous().post("/accounts", `{"name":"ann","role":"household"}`).status() == 401
    expect operator().post("/accounts", `{"name":"ann","role":"household"}`).status() == 201
    expect operator().post("/accounts", `{"name":"sam","role":"support"}`).status() == 201
    expect operator().post("/accounts", `{"name":"eve","role":"operator"}`).status() == 400
    expect operator().post("/accounts", `{"name":"T-1","role":"device"}`).status() == 400
  })
}

test "only the operator hands out tokens, and a new one ends the last" {
  with_server(() => {
    (ann, sam) = (add_household("ann"), add_support("sam"))
    expect ann.client.get("/household").text_at("id") == ann.id
    expect sam.client.get("/household").status() == 403
    expect ann.client.post("/accounts/{ann.id}/token", "").status() == 403
    expect sam.client.post("/accounts/{ann.id}/token", "").status() == 403
    expect operator().post("/accounts/{ann.id}/token", "").status() == 201
    expect ann.client.get("/household").status() == 401
  })
}
