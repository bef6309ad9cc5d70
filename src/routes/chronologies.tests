import server/scenarios
import ../scenes { admin, known_season, with_server }

with scenarios

test "a contradiction appears when its contact is dug, and goes when a date is set aside" {
  with_server(() => {
    class = known_season(admin())
    (ann, bo) = (class.add_player("ann"), class.add_player("bo"))

    // Ann dates 198 in E1 and 703 in A1, without seeing that one lies on the other. Bo sees it.
    for (square, layer) in [("E1", 964), ("A1", 419), ("A1", 964)] {
      expect ann.dig(square, layer).status() == 201
    }

    ann.date("E1", 198)
    ann.date("A1", 703)
    for layer in [964, 198] { expect bo.dig("E1", layer).status() == 201 }
    expect not ann.get("/chronology").contains("years")

    class.pass_days(3)
    expect ann.get("/chronology").json_at("contradictions") == "[]"
    expect not bo.get("/chronology").contains("years")

    expect ann.dig("E1", 198).status() == 201
    clash = ann.get("/chronology")
    expect clash.json_at("contradictions.0.layers") == "[198,703]"
    expect clash.int_at("contradictions.0.upper.sample") == 1
    expect not clash.contains("years")

    set_aside = "{ann.path}/samples/1/set-aside"
    expect ann.client.put(set_aside, "").json_at("is_set_aside") == "true"
    settled = ann.get("/chronology")
    expect settled.json_at("contradictions") == "[]"
    expect settled.int_at("layers.0.layer") == 198
      and settled.json_at("layers.0.youngest") == "null"
    expect settled.json_at("layers.0.oldest.through") == "[198,703]"

    expect ann.client.delete(set_aside).status() == 200
    expect ann.get("/chronology").body == clash.body
  })
}

// The proofs end at the chronology itself, so this follows each field of one into the reply.
test "a range is sent with the sample and the layers that set each end" {
  with_server(() => {
    class = known_season(admin())
    ann = class.add_player("ann")
    expect ann.sample("E1", 964).status() == 201
    ann.date("A1", 419)
    expect ann.dig("A1", 419).status() == 201
    class.pass_days(3)

    (results, found) = (ann.get("/samples"), ann.get("/chronology"))
    youngest = results.int_at("samples.1.age.youngest")
    oldest = results.int_at("samples.1.age.oldest")
    expect found.json_at("contacts") == `[{"upper":419,"lower":964}]`
    expect found.int_at("layers.size") == 2
    expect found.json_at("layers.0.youngest") == bound_json(youngest, sample: 2, through: [419])
    expect found.json_at("layers.0.oldest") == bound_json(oldest, sample: 2, through: [419])
    expect found.int_at("layers.1.layer") == 964
    expect found.text_at("layers.1.cause") == "flood"
    expect found.text_at("layers.1.material") == "flood_sand"
    expect found.json_at("layers.1.youngest")
      == bound_json(youngest, sample: 2, through: [419, 964])
    expect found.json_at("layers.1.oldest") == "null"
  })
}

fn bound_json(years: Int, sample: Int, take through: List<Int>) -> Text {
  json.object().put("years", years).put("sample", sample).put("through", through).finish()
}
