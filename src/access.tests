// These tests find every route by themselves, including any that's added later. If one can't make a
// route work, send that route a request in `set_up_class`.
import json
import server/access_test { Customer }
import server/request_search
import server/scenarios { Reply, TestClient, anonymous }
import server/two_worlds
import ./scenes { Class, Player, admin, appoint, known_season, sign_up, with_server }

const each_form = [
  `{"layer":964,"youngest":900,"oldest":2000,"samples":[1]}`,
  `{"older":964,"younger":419}`,
]

fn do_fieldwork(class: Class, player: Player) {
  player.date("E1", 964)
  expect player.dig("E1", 964).status() == 201
  for _ in 0..2 { expect player.sample("E1", 198).status() == 201 }
  expect player.post("/samples/2/open").status() == 200
  class.pass_days(3)
  expect player.propose([198, 964], each_form).status() == 200
}

// An instructor and their students, with one season that's been scored and one that's under way.
fn set_up_class(name: Str) -> Customer {
  instructor = appoint(name)
  past = known_season(instructor)
  graduate = past.add_player("{name}_graduate")
  graduate.date("E1", 964)
  expect graduate.propose([964]).status() == 200
  expect graduate.propose([964], replaces: 1).status() == 200
  expect graduate.propose([964], each_form).status() == 200
  past.close()
  expect instructor.put("{graduate.path}/score", `{"points":50}`).status() == 204

  class = known_season(instructor)
  student = class.add_player("{name}_student")
  spare = class.enroll("{name}_spare", student.path)
  do_fieldwork(class, student)
  removal = instructor.new_request("DELETE", "{spare.path}/members/{name}_spare", "")
  Customer {
    people: [instructor, student.client, graduate.client],
    staff: [admin()],
    staff_only: ["/accounts/*"],
    refused: [
      (student.client, "POST PUT /seasons/*"),
      (student.client, "PUT DELETE /teams/:id/members/*"),
      (graduate.client, "PUT /teams/:id/score"),
    ],
    leavers: [(spare.client, removal)],
  }
}

test "each route keeps classes apart" with scenarios {
  set_time_limit(10m)

  // An account belongs to no class, so any instructor may put it on one of their own teams.
  access_test.run(with_server, set_up_class, [
    :shared_input("PUT /teams/:id/members/:name", "name"),
  ])
}

test "no sequence of requests breaks a rule" (seed: request_search.Seed) with scenarios {
  set_time_limit(10m)
  request_search.run(with_server, seed, set_up_class)
}

test "a team can't tell what a rival has done" with scenarios {
  set_time_limit(10m)
  move = each("dig", "sample", "propose")
  two_worlds.run(with_server, worlds => {
    class = known_season(admin())
    (ann, bo) = (class.add_player("ann"), class.add_player("bo"))
    _ = worlds.secretly(owner: ann.client, outsiders: [bo.client, anonymous()], () => match move {
      "dig" => ann.dig("E1", 964)
      "sample" => ann.sample("E1", 964)
      else => ann.propose([964], [`{"older":964,"younger":419}`])
    })

    do_fieldwork(class, bo)
  })
}

// A search found two seeds whose sites have the same surface, and the same soil beneath it in A1.
// Every age differs, and so does all that's left buried. From the top down, they have:
//
//     A1  992 mixed, 461 clean, 800    992 clean, 461 mixed, 314
//     B1  992, 10 cm of 461, 800       992, 4 cm of 461, 314
//     A2  992, 781, 800                992, 314
//     B2  992, 781, 800                992
const twin_seeds = [32_167, 3_408_260]

fn open_twin(instructor: TestClient, seed: Int) -> Reply {
  site = json.object().put("columns", 2).put("rows", 2).put("events", 5)
  body = json.object().put("name", "Spring").put("seed", seed).object("site", site)
  instructor.post("/seasons", body.finish())
}

fn guess_at_buried_soil(player: Player) {
  for square in ["B1", "A2", "B2"] {
    for layer in [461, 781, 800, 314] {
      expect player.dig(square, layer).status() == 409
      expect player.sample(square, layer).status() == 409
    }
  }

  for layer in [781, 800, 314] {
    expect player.propose([layer, 992]).status() == 409
    expect player.propose([992], ["\{\"older\":{layer},\"younger\":992}"]).status() == 409
  }
}

// Any result would settle these ages, so their standing would show one that came too soon.
const findings_without_results = [
  `{"older":461,"younger":992}`,
  `{"layer":461,"youngest":0,"samples":[1,2,3,4,5]}`,
  `{"layer":992,"oldest":2000,"samples":[1,2,3,4,5]}`,
]

// This ends on day 8. Tubes 1 and 2 are then sealed, 3 and 4 are due tomorrow, and 5 has come back
// ruined, which mustn't give its age away either.
fn work_without_results(class: Class, player: Player) {
  for square in ["A1", "B2", "A1"] { expect player.sample(square, 992).status() == 201 }
  expect player.dig("A1", 992).status() == 201
  expect player.sample("A1", 461).status() == 201
  class.pass_days(4)
  player.date("A1", 461)
  class.pass_days(1)
  for number in [3, 4] { expect player.post("/samples/{number}/send").status() == 200 }
  for number in [1, 3] {
    player.set_aside(number)
    player.restore(number)
  }

  expect player.post("/samples/1/send").status() == 200
  expect player.withdraw(1).status() == 200
  expect player.post("/samples/3/open").status() == 409
  expect player.propose([992, 461], findings_without_results).status() == 200
  class.pass_days(2)
  expect player.get("/samples").text_at("samples.4.status") == "exposed_to_light"
  for i in [1, 2] {
    expect player.get("/proposal").text_at("findings.{i}.standing") == "unsupported"
  }
}

fn play_on_twin_sites(edit worlds: two_worlds.Worlds) {
  (lab, ann) = (admin(), sign_up("ann"))
  opened = worlds.secretly_either(
    owner: lab,
    outsiders: [ann, anonymous()],
    () => open_twin(lab, twin_seeds[0]),
    () => open_twin(lab, twin_seeds[1]),
  )

  class = Class { instructor: lab, path: "/seasons/{opened.text_at("id")}" }
  player = class.put_on_team(ann, class.add_team("Moles"))
  guess_at_buried_soil(player)
  work_without_results(class, player)
}

test "a student can't tell what's still buried, or what's in a tube that has given no age"
    with scenarios {
  set_time_limit(10m)

  // These two are meant to tell, so the scene sends them only where they mustn't.
  discoveries = ["POST /teams/:id/digs", "POST /teams/:id/samples/:number/open"]
  two_worlds.run(with_server, play_on_twin_sites, except: discoveries)
}

// These replies are mostly numbers, which `access_test` can't recognize as one class's.
test "a team's work is hidden from rivals and other instructors, even after the season"
    with scenarios {
  with_server(() => {
    class = known_season(appoint("ida"))
    ann = class.add_player("ann")
    outsiders = [class.add_player("bo").client, appoint("jo"), admin()]
    do_fieldwork(class, ann)
    class.close()
    for route in ["/trench", "/samples", "/chronology", "/proposal", "/assessment"] {
      expect ann.get(route).status() == 200
      for outsider in outsiders { expect outsider.get("{ann.path}{route}").status() == 404 }
    }
  })
}
