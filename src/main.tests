import server/scenarios { anonymous }
import ./office { add_assistant, manager, with_server }

with scenarios
with Keys, KeyChecks = office.keys()

test "only a manager hands out tokens, and a new token ends the last one" {
  with_server(() => {
    ann = add_assistant("ann")
    expect anonymous().post("/suppliers", `{"name":"Acme"}`).status() == 401
    expect ann.post("/suppliers", `{"name":"Acme"}`).status() == 201
    expect ann.post("/accounts/2/token", "").status() == 403
    expect manager().post("/accounts/2/token", "").status() == 201
    expect ann.post("/suppliers", `{"name":"Benson"}`).status() == 401
  })
}

test "someone who has left is locked out" {
  with_server(() => {
    ann = add_assistant("ann")
    expect manager().get("/accounts").text_at("items.1.name") == "ann"
    expect manager().delete("/accounts/2/token").status() == 204
    expect ann.get("/suppliers").status() == 401
  })
}
