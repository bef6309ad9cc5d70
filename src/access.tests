// These tests find every route by themselves, including any that's added later. If one can't make a
// route work, send that route a request in `set_up_class`.
import server/access_test { Customer }
import server/request_search
import server/scenarios { anonymous }
import server/two_worlds
import ./scenes { Class, Player, admin, appoint, known_season, with_server }

fn do_fieldwork(class: Class, player: Player) {
  player.date("E1", 964)
  expect player.dig("E1", 964).status() == 201
  for _ in 0..2 { expect player.sample("E1", 198).status() == 201 }
  expect player.post("/samples/2/open").status() == 200
  class.pass_days(3)
  expect player.propose([198, 964]).status() == 200
}

// An instructor and their students, with one season that's been scored and one that's under way.
fn set_up_class(name: Str) -> Customer {
  instructor = appoint(name)
  past = known_season(instructor)
  graduate = past.add_player("{name}_graduate")
  expect graduate.propose([964]).status() == 200
  past.close()
  expect instructor.put("{graduate.path}/score", `{"points":50}`).status() == 204

  class = known_season(instructor)
  student = class.add_player("{name}_student")
  spare = class.enroll("{name}_spare", student.path)
  do_fieldwork(class, student)
  removal = instructor.new_request("DELETE", "{spare.path}/members/{name}_spare", "")
  Customer {
    people: [instructor, student.client, graduate.client],
    staff: [admin()],
    staff_only: ["/accounts/*"],
    refused: [
      (student.client, "POST PUT /seasons/*"),
      (student.client, "PUT DELETE /teams/:id/members/*"),
      (graduate.client, "PUT /teams/:id/score"),
    ],
    leavers: [(spare.client, removal)],
  }
}

test "each route keeps classes apart" with scenarios {
  set_time_limit(10m)

  // An account belongs to no class, so any instructor may put it on one of their own teams.
  access_test.run(with_server, set_up_class, [
    :shared_input("PUT /teams/:id/members/:name", "name"),
  ])
}

test "no sequence of requests breaks a rule" (seed: request_search.Seed) with scenarios {
  set_time_limit(10m)
  request_search.run(with_server, seed, set_up_class)
}

test "a team can't tell what a rival has done" with scenarios {
  set_time_limit(10m)
  move = each("dig", "sample", "propose")
  two_worlds.run(with_server, worlds => {
    class = known_season(admin())
    (ann, bo) = (class.add_player("ann"), class.add_player("bo"))
    _ = worlds.secretly(owner: ann.client, outsiders: [bo.client, anonymous()], () => match move {
      "dig" => ann.dig("E1", 964)
      "sample" => ann.sample("E1", 964)
      else => ann.propose([964])
    })

    do_fieldwork(class, bo)
  })
}

// These replies are mostly numbers, which `access_test` can't recognize as one class's.
test "a team's work is hidden from rivals and other instructors, even after the season"
    with scenarios {
  with_server(() => {
    class = known_season(appoint("ida"))
    ann = class.add_player("ann")
    outsiders = [class.add_player("bo").client, appoint("jo"), admin()]
    do_fieldwork(class, ann)
    class.close()
    for route in ["/trench", "/samples", "/chronology", "/proposal", "/assessment"] {
      expect ann.get(route).status() == 200
      for outsider in outsiders { expect outsider.get("{ann.path}{route}").status() == 404 }
    }
  })
}
