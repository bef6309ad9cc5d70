import server/scenarios
import ../scenes { admin, appoint, sign_up, with_server }

with scenarios

test "only the admin appoints and dismisses instructors" {
  with_server(() => {
    (ida, ann) = (appoint("ida"), sign_up("ann"))
    expect ida.post("/seasons", `{"name":"Spring"}`).status() == 201
    expect ida.put("/accounts/ann/role", `{"role":"instructor"}`).status() == 403
    expect ann.put("/accounts/ann/role", `{"role":"instructor"}`).status() == 403

    lab = admin()
    expect lab.put("/accounts/nobody/role", `{"role":"instructor"}`).status() == 404
    expect lab.put("/accounts/lab/role", `{"role":"student"}`).status() == 403
    expect lab.put("/accounts/ida/role", `{"role":"student"}`).status() == 204
    expect ida.post("/seasons", `{"name":"Fall"}`).status() == 403
  })
}
