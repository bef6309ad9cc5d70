import server/scenarios { Reply, kill, start }
import ../scenes { Class, Player, admin, known_season, open_season, with_server }

with scenarios

test "a contradiction appears when its contact is dug, and goes when a date is set aside" {
  with_server(() => {
    class = known_season(admin())
    (ann, bo) = (class.add_player("ann"), class.add_player("bo"))

    // Ann dates 198 in E1 and 703 in A1, without seeing that one lies on the other. Bo sees it.
    for (square, layer) in [("E1", 964), ("A1", 419), ("A1", 964)] {
      expect ann.dig(square, layer).status() == 201
    }

    ann.date("E1", 198)
    ann.date("A1", 703)
    for layer in [964, 198] { expect bo.dig("E1", layer).status() == 201 }
    expect not ann.get("/chronology").contains("years")

    class.pass_days(3)
    expect ann.get("/chronology").json_at("contradictions") == "[]"
    expect not bo.get("/chronology").contains("years")

    expect ann.dig("E1", 198).status() == 201
    clash = ann.get("/chronology")
    expect clash.json_at("contradictions.0.layers") == "[198,703]"
    expect clash.int_at("contradictions.0.upper.sample") == 1
    expect not clash.contains("years")

    ann.set_aside(1)
    settled = ann.get("/chronology")
    expect settled.json_at("contradictions") == "[]"
    expect settled.int_at("layers.0.layer") == 198
      and settled.json_at("layers.0.youngest") == "null"
    expect settled.json_at("layers.0.oldest.through") == "[198,703]"

    ann.restore(1)
    expect ann.get("/chronology").body == clash.body
  })
}

// The proofs end at the chronology itself, so this follows each field of one into the reply.
test "a range is sent with the sample and the layers that set each end" {
  with_server(() => {
    class = known_season(admin())
    ann = class.add_player("ann")
    expect ann.sample("E1", 964).status() == 201
    ann.date("A1", 419)
    expect ann.dig("A1", 419).status() == 201
    class.pass_days(3)

    (results, found) = (ann.get("/samples"), ann.get("/chronology"))
    youngest = results.int_at("samples.1.age.youngest")
    oldest = results.int_at("samples.1.age.oldest")
    expect found.json_at("contacts") == `[{"upper":419,"lower":964}]`
    expect found.int_at("layers.size") == 2
    expect found.json_at("layers.0.youngest") == bound_json(youngest, sample: 2, through: [419])
    expect found.json_at("layers.0.oldest") == bound_json(oldest, sample: 2, through: [419])
    expect found.int_at("layers.1.layer") == 964
    expect found.text_at("layers.1.cause") == "flood"
    expect found.text_at("layers.1.material") == "flood_sand"
    expect found.json_at("layers.1.youngest")
      == bound_json(youngest, sample: 2, through: [419, 964])
    expect found.json_at("layers.1.oldest") == "null"
  })
}

fn bound_json(years: Int, sample: Int, take through: List<Int>) -> Text {
  json.object().put("years", years).put("sample", sample).put("through", through).finish()
}

// A layer's range, as "youngest-oldest", with nothing for an end that it lacks.
fn range_of(found: Reply, layer: Int) -> Text {
  layers = json.decode<ChronologyView>(found.body).layers
  range = layers.first_where(it => it.layer == Layer(layer)) else panic("it was uncovered")
  [range.youngest, range.oldest].map(end => end.map(it => "{it.years}") else "").join("-")
}

// Each contradiction's upper tube, its lower one and its layers.
fn contradictions_in(found: Reply) -> List<Text> {
  json.decode<ChronologyView>(found.body).contradictions.map(it => {
    "{it.upper.sample} over {it.lower.sample} {json.encode(it.layers)}"
  })
}

// Tube 1 gives 312 as 3340-3780, and tube 2 gives 213, beneath it, as 2950-3340.
fn date_touching_layers() -> (Class, Player) {
  class = open_season(admin(), `{"name":"Spring","seed":46}`)
  ann = class.add_player("ann")
  ann.date("C1", 312)
  expect ann.dig("C1", 312).status() == 201
  ann.date("C1", 213)
  class.pass_days(3)
  (class, ann)
}

test "results that only touch across a contact contradict each other, until one is set aside" {
  with_server(() => {
    (_, ann) = date_touching_layers()
    clash = ann.get("/chronology")
    expect contradictions_in(clash) == ["1 over 2 [312,213]"]
    expect range_of(clash, 312) == "-" and range_of(clash, 213) == "-"

    ann.set_aside(1)
    settled = ann.get("/chronology")
    expect contradictions_in(settled).is_empty()
    expect range_of(settled, 312) == "-3340" and range_of(settled, 213) == "2950-3340"
  })
}

test "results that only touch across a contact support no finding, even in a closed season" {
  with_server(() => {
    (class, ann) = date_touching_layers()
    proposed = ann.propose(
      [213, 312],
      [
        `{"layer":312,"youngest":3340,"oldest":3340,"samples":[1,2]}`,
        `{"layer":213,"youngest":3340,"oldest":3340,"samples":[1,2]}`,
        `{"older":213,"younger":312}`,
      ],
    )

    for i, standing in ["unsupported", "unsupported", "supported"] {
      expect proposed.text_at("findings.{i}.standing") == standing
    }

    teams = class.instructor.get("{class.path}/teams")
    expect teams.json_at("teams.0.tally") == `{"shown":1,"misled":0,"lucky":0,"wrong":2}`

    class.close()
    kill()
    start([])
    expect class.instructor.get("{class.path}/teams").body == teams.body
    expect contradictions_in(ann.get("/chronology")) == ["1 over 2 [312,213]"]
  })
}

test "with a layer between them, results that only touch contradict, but not those that overlap" {
  with_server(() => {
    class = open_season(admin(), `{"name":"Spring","seed":46}`)
    ann = class.add_player("ann")
    for layer in [272, 878] { expect ann.dig("D2", layer).status() == 201 }
    expect ann.sample("D2", 312).status() == 201 and ann.dig("D2", 312).status() == 201
    class.pass_days(1)
    expect ann.dig("D2", 201).status() == 201 and ann.sample("D2", 213).status() == 201
    expect ann.dig("D4", 878).status() == 201 and ann.sample("D4", 312).status() == 201
    for number in 1..=3 { expect ann.post("/samples/{number}/send").status() == 200 }
    class.pass_days(3)

    tubes = ann.get("/samples")
    for i, ends in [(3_340, 3_780), (2_960, 3_350), (3_350, 3_790)] {
      age = "samples.{i}.age"
      expect (tubes.int_at("{age}.youngest"), tubes.int_at("{age}.oldest")) == ends
    }

    expect contradictions_in(ann.get("/chronology")) == ["3 over 2 [312,201,213]"]

    ann.set_aside(3)
    settled = ann.get("/chronology")
    expect contradictions_in(settled).is_empty()
    for layer in [312, 201, 213] { expect range_of(settled, layer) == "3340-3350" }
  })
}
