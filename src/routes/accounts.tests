import server/scenarios
import ../scenes { admin, appoint, open_season, sign_up, with_server }

with scenarios

test "only the admin appoints and dismisses instructors" {
  with_server(() => {
    (ida, ann) = (appoint("ida"), sign_up("ann"))
    expect ida.post("/seasons", `{"name":"Spring"}`).status() == 201
    expect ida.put("/accounts/ann/role", `{"role":"instructor"}`).status() == 403
    expect ann.put("/accounts/ann/role", `{"role":"instructor"}`).status() == 403

    lab = admin()
    expect lab.put("/accounts/nobody/role", `{"role":"instructor"}`).status() == 404
    expect lab.put("/accounts/lab/role", `{"role":"student"}`).status() == 403
    expect lab.put("/accounts/ida/role", `{"role":"student"}`).status() == 204
    expect ida.post("/seasons", `{"name":"Fall"}`).status() == 403
  })
}

test "an account that's named by an email address can be put on a team, taken off and appointed" {
  with_server(() => {
    class = open_season(admin())
    ann = class.add_player("ann@example.edu")
    expect ann.get("").json_at("members") == `["ann@example.edu"]`
    expect class.instructor.delete("{ann.path}/members/ann@example.edu").status() == 204
    expect appoint("ida@example.edu").post("/seasons", `{"name":"Fall"}`).status() == 201
  })
}
