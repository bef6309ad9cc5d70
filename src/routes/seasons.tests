import server/scenarios { anonymous }
import ../scenes { admin, sign_up, with_server }

with scenarios

test "a student can't open a season" {
  with_server(() => {
    expect anonymous().post("/seasons", `{"name":"Spring"}`).status() == 401
    expect sign_up("ann").post("/seasons", `{"name":"Spring"}`).status() == 403
  })
}

test "terms that are left out take their defaults, and those out of range are refused" {
  with_server(() => {
    lab = admin()
    opened = lab.post("/seasons", `{"name":"Spring","terms":{"tubes":4}}`)
    expect opened.status() == 201
    expect opened.int_at("terms.tubes") == 4 and opened.int_at("terms.lab_days") == 3
    expect lab.post("/seasons", `{"name":"Spring","terms":{"lab_days":0}}`).status() == 400
    expect lab.post("/seasons", `{"name":" "}`).status() == 400
  })
}
