import server/scenarios { day, wait }
import ../samples { after, approach }
import ../scenes { refused, with_crew }

with scenarios

test "an update replaces a warning, unless it's older" {
  with_crew(crew => {
    expect crew.warn("a", approach(100, revision: 1)).status() == 201
    expect crew.warn("a", approach(300, revision: 3)).status() == 200
    expect crew.warn("a", approach(300, revision: 3)).status() == 200
    expect refused(crew.warn("a", approach(200, revision: 2))) == "409 old_revision"
    expect refused(crew.warn("a", approach(200, revision: 3))) == "409 old_revision"
    expect crew.ana.get("/satellites/kestrel/warnings").json_at("items.0.miss_m") == "[0,300,0]"
  })
}

test "a warning has to make sense, and come from an operator" {
  with_crew(crew => {
    (path, body) = ("/satellites/kestrel/warnings/a", json.encode(approach(100)))
    expect refused(crew.ana.put(path, body)) == "403 wrong_role"
    expect crew.otto.put("/satellites/osprey/warnings/a", body).status() == 404
    expect crew.otto.put(path, body.replace("[0,100,0]", "[0,100]")).status() == 400
    expect crew.otto.put(path, body.replace("2027-03-02", "2027-02-02")).status() == 400
    expect crew.otto.put(path, body.replace("2027-03-02", "9999-03-02")).status() == 400
    expect refused(crew.warn("a", Warning { ..approach(100), tracked_at: after(1h) }))
      == "400 tracked_in_future"
  })
}

test "a warning's id has up to 80 letters" {
  with_crew(crew => {
    expect crew.warn("w".repeat(80), approach(100)).status() == 201
    expect refused(crew.warn("w".repeat(81), approach(100))) == "404 not_found"
  })
}

test "a warning is forgotten a week after its approach" {
  with_crew(crew => {
    expect crew.warn("a", approach(100)).status() == 201
    wait(day * 7)
    expect crew.ana.get("/satellites/kestrel/warnings").int_at("items.size") == 1
    wait(day)
    expect crew.ana.get("/satellites/kestrel/warnings").int_at("items.size") == 0
  })
}
