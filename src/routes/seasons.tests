import server/scenarios { anonymous }
import ../scenes { Class, admin, known_season, open_season, refusal_of, sign_up, with_server }

with scenarios

test "a student can't open a season" {
  with_server(() => {
    expect anonymous().post("/seasons", `{"name":"Spring"}`).status() == 401
    expect sign_up("ann").post("/seasons", `{"name":"Spring"}`).status() == 403
  })
}

test "terms that are left out take their defaults, and those out of range are refused" {
  with_server(() => {
    lab = admin()
    opened = lab.post("/seasons", `{"name":"Spring","terms":{"tubes":4}}`)
    expect opened.status() == 201
    expect opened.int_at("terms.tubes") == 4 and opened.int_at("terms.lab_days") == 3
    expect lab.post("/seasons", `{"name":"Spring","terms":{"lab_days":0}}`).status() == 400
    expect lab.post("/seasons", `{"name":" "}`).status() == 400
  })
}

test "the instructor begins each day once, until the season is closed" {
  with_server(() => {
    class = open_season(admin())
    day = "{class.path}/day"
    expect class.add_player("ann").client.put(day, `{"day":2}`).status() == 403
    for _ in 0..2 {
      expect class.instructor.put(day, `{"day":2}`).int_at("day") == 2
    }

    for body in [`{"day":1}`, `{"day":4}`] {
      expect refusal_of(class.instructor.put(day, body)) == "409 not_tomorrow"
    }

    for _ in 0..2 { class.close() }
    expect refusal_of(class.instructor.put(day, `{"day":3}`)) == "409 season_closed"
  })
}

test "students see the true history only once the season is closed" {
  with_server(() => {
    class = open_season(admin())
    (ann, history) = (class.add_player("ann").client, "{class.path}/history")
    truth = class.instructor.get(history).json_at("oldest_first")
    expect refusal_of(ann.get(history)) == "403 still_hidden"
    expect ann.post("{class.path}/close", "").status() == 403

    class.close()
    expect ann.get(history).json_at("oldest_first") == truth
    expect sign_up("bo").get(history).status() == 404
  })
}

fn history_of(class: Class) -> scenarios.Reply { class.instructor.get("{class.path}/history") }

test "the history gives a layer's true age, and how much older its sand seems" {
  with_server(() => {
    expect history_of(known_season(admin())).json_at("oldest_first.7")
      == `{"layer":198,"cause":"flood","material":"flood_sand","age":1733,"inherited_years":1323}`
  })
}

test "each season has a new site, unless it's given an earlier one's seed" {
  with_server(() => {
    lab = admin()
    first = history_of(open_season(lab))
    again = json.object().put("name", "Fall").put("seed", first.text_at("seed")).finish()
    expect history_of(open_season(lab, again)).body == first.body
    expect history_of(open_season(lab)).json_at("oldest_first") != first.json_at("oldest_first")
  })
}

// A student can test a seed against the surface in about 2 ns, so there have to be too many to try.
test "a new site's seed has 63 random bits" {
  with_server(() => {
    lab = admin()
    seeds = List.filled_by(40, _ => {
      history_of(open_season(lab)).text_at("seed").to_int() else panic("a seed is an integer")
    })

    for bit in 0..63 {
      expect 0 < seeds.count(seed => (seed >> bit) % 2 == 1) < seeds.size
    }
  })
}

test "a seed is read with or without quotes, and sent with them" {
  with_server(() => {
    lab = admin()
    for seed in [0, 2, Int.max_value()] {
      plain = json.object().put("name", "Fall").put("seed", seed).finish()
      quoted = json.object().put("name", "Fall").put("seed", "{seed}").finish()
      history = history_of(open_season(lab, plain))
      expect history.json_at("seed") == json.quote("{seed}")
      expect history_of(open_season(lab, quoted)).body == history.body
    }

    for seed in ["-1", "9223372036854775808", "two"] {
      body = json.object().put("name", "Fall").put("seed", seed).finish()
      expect lab.post("/seasons", body).status() == 400
    }
  })
}
