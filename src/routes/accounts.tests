import server/scenarios { anonymous, kill, start }
import ../scenes { admin, appoint, known_season, open_season, sign_up, with_server }

with scenarios

test "only the admin appoints and dismisses instructors" {
  with_server(() => {
    (ida, ann) = (appoint("ida"), sign_up("ann"))
    expect ida.post("/seasons", `{"name":"Spring"}`).status() == 201
    expect ida.put("/accounts/ann/role", `{"role":"instructor"}`).status() == 403
    expect ann.put("/accounts/ann/role", `{"role":"instructor"}`).status() == 403

    lab = admin()
    expect lab.put("/accounts/nobody/role", `{"role":"instructor"}`).status() == 404
    expect lab.put("/accounts/lab/role", `{"role":"student"}`).status() == 403
    expect lab.put("/accounts/ida/role", `{"role":"student"}`).status() == 204
    expect ida.post("/seasons", `{"name":"Fall"}`).status() == 403
  })
}

test "an account that's named by an email address can be put on a team, taken off and appointed" {
  with_server(() => {
    class = open_season(admin())
    ann = class.add_player("ann@example.edu")
    expect ann.get("").json_at("members") == `["ann@example.edu"]`
    expect class.instructor.delete("{ann.path}/members/ann@example.edu").status() == 204
    expect appoint("ida@example.edu").post("/seasons", `{"name":"Fall"}`).status() == 201
  })
}

test "logging out ends one token and leaves the other, even after a restart" {
  with_server(() => {
    (ended, other) = (sign_up("ann"), scenes.log_in("ann"))
    expect ended.post("/logout", "").status() == 204
    expect ended.get("/seasons").status() == 401 and other.get("/seasons").status() == 200

    kill()
    start([])
    expect ended.get("/seasons").status() == 401 and other.get("/seasons").status() == 200
  })
}

test "a season is hidden from the admin, and from its instructor until they're appointed again" {
  with_server(() => {
    (lab, ida) = (admin(), appoint("ida"))
    class = known_season(ida)
    expect lab.get(class.path).status() == 404
    expect lab.get("/seasons").json_at("seasons") == "[]"

    expect lab.put("/accounts/ida/role", `{"role":"student"}`).status() == 204
    expect ida.get(class.path).status() == 404

    expect lab.put("/accounts/ida/role", `{"role":"instructor"}`).status() == 204
    expect "/seasons/{ida.get("/seasons").text_at("seasons.0.id")}" == class.path
    expect ida.put("{class.path}/day", `{"day":2}`).int_at("day") == 2
  })
}

test "starting with a new ADMIN_PASSWORD leaves the old one in force" {
  with_server(() => {
    start(["ADMIN_NAME=lab", "ADMIN_PASSWORD=another password"])
    expect anonymous().post("/login", `{"name":"lab","password":"another password"}`).status()
      == 401
    expect anonymous().post("/login", `{"name":"lab","password":"lab password"}`).status() == 200
  })
}
