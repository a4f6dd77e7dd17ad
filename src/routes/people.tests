import server/scenarios { anonymous }
import ../scenes { with_server }

with scenarios

test "the first admin comes from the settings" {
  with_server(() => {
    expect anonymous().post("/login", `{"name":"ada","password":"password of ada"}`).status() == 200
    expect anonymous().post("/login", `{"name":"ada","password":"a wrong guess"}`).status() == 401
  })
}
