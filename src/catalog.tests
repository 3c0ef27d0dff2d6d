import keys
import server/scenarios
import ./office { add_assistant, with_server }

with scenarios
with Keys, keys.KeyChecks = office.keys()

test "suppliers and products are listed by name, and no two share one" {
  with_server(() => {
    ann = add_assistant("ann")
    for path in ["/suppliers", "/products"] {
      expect ann.post(path, `{"name":"Zed"}`).status() == 201
      expect ann.post(path, `{"name":"Acme"}`).status() == 201
      expect ann.post(path, `{"name":"Acme"}`).text_at("code") == "name_taken"
      expect ann.post(path, `{"name":" "}`).status() == 400
      expect ann.get(path).json_at("items") == `[{"id":2,"name":"Acme"},{"id":1,"name":"Zed"}]`
    }
  })
}
