import server/scenarios { day, wait }
import ../samples { pass }
import ../scenes { refused, with_crew }

with scenarios

test "an operator books, moves and removes contacts" {
  with_crew(crew => {
    path = "/satellites/kestrel/contacts/a"
    expect refused(crew.ana.put(path, json.encode(pass(1h)))) == "403 wrong_role"
    expect crew.otto.put(path, json.encode(pass(1h)).replace("10:10", "10:00")).status() == 400
    expect crew.book("a", pass(1h)).status() == 201
    expect crew.book("a", pass(2h)).status() == 200
    expect crew.ana.get("/satellites/kestrel/contacts").text_at("items.0.starts_at")
      == "2027-03-01T11:00:00.000Z"

    expect refused(crew.ana.delete(path)) == "403 wrong_role"
    expect crew.otto.delete(path).status() == 204
    expect crew.otto.delete(path).status() == 404
  })
}

test "a contact is forgotten a week after it ends" {
  with_crew(crew => {
    expect crew.book("a", pass(1h)).status() == 201
    wait(day * 7)
    expect crew.ana.get("/satellites/kestrel/contacts").int_at("items.size") == 1
    wait(2h)
    expect crew.ana.get("/satellites/kestrel/contacts").int_at("items.size") == 0
  })
}
