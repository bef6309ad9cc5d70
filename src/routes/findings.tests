import server/scenarios { Reply, kill, start }
import ../game/season { Terms }
import ../scenes { Class, Player, admin, known_season, refusal_of, with_server }

with scenarios

// Tubes 1 to 4 are from 964, 198, 703 and 460, down E1, and tube 5 is from 419 in A1. On day 4 they
// give 1290-1470, 2780-3150, 1680-1900, 4050-4580 and 820-940.
fn send_five_tubes() -> (Class, Player) {
  class = known_season(admin(), Terms { digs_per_day: 10 })
  ann = class.add_player("ann")
  for layer in [964, 198, 703, 460] {
    ann.date("E1", layer)
    expect ann.dig("E1", layer).status() == 201
  }

  ann.date("A1", 419)
  (class, ann)
}

// These three are true, and the team's digs or the tubes that they cite can show it.
const dug_order = `{"older":703,"younger":964}`
const dated_order = `{"older":964,"younger":419,"samples":[5,1]}`
const bracketed_age = `{"layer":198,"youngest":1290,"oldest":1900,"samples":[1,3]}`

// This is false, but tube 4's mixed sand supports it.
const misled_age = `{"layer":543,"youngest":4000,"samples":[1,4]}`

// This is true, but no contact shows it and it cites nothing.
const uncited_order = `{"older":198,"younger":419}`

// These two are false. Tube 1 refutes the first by a year, and a dug contact refutes the second.
const too_young_age = `{"layer":964,"oldest":1289}`
const upside_down_order = `{"older":460,"younger":543,"samples":[4]}`

const seven_findings = [
  dug_order,
  dated_order,
  bracketed_age,
  misled_age,
  uncited_order,
  too_young_age,
  upside_down_order,
]

fn propose_with(player: Player, findings: [Str]) -> Reply {
  player.propose([703, 198, 964], findings)
}

test "findings are listed as they were given, and a new proposal replaces them all" {
  with_server(() => {
    (_, ann) = send_five_tubes()
    reply = propose_with(ann, seven_findings)
    expect reply.int_at("findings.size") == 7
    for i, given in seven_findings {
      expect reply.json_at("findings.{i}").starts_with(given.trim_suffix("}"))
    }

    expect ann.get("/proposal").body == reply.body
    expect ann.propose([703, 198, 964]).json_at("findings") == "[]"
    expect ann.get("/proposal").json_at("findings") == "[]"
  })
}

test "findings are refused in order, wherever they are in the list, and the proposal stays" {
  with_server(() => {
    (class, ann) = send_five_tubes()
    saved = propose_with(ann, seven_findings).body
    (buried, unreal) = (`{"layer":712,"oldest":9000}`, `{"layer":5,"oldest":9000}`)
    untaken = `{"older":964,"younger":419,"samples":[6]}`
    refusals: List<(List<Str>, Str)> = [
      ([buried], "unknown_layer"),
      ([`{"older":712,"younger":964}`], "unknown_layer"),
      ([`{"older":198,"younger":712}`], "unknown_layer"),
      ([untaken], "no_such_sample"),
      ([`{"layer":198,"oldest":1,"samples":[0]}`], "no_such_sample"),
      ([dug_order, `{"older":964,"younger":703}`], "repeated_finding"),
      ([bracketed_age, dug_order, `{"layer":198,"oldest":1}`], "repeated_finding"),
      ([dug_order, dug_order, untaken, buried], "unknown_layer"),
      ([dug_order, dug_order, untaken], "no_such_sample"),
    ]

    for (findings, code) in refusals {
      expect refusal_of(propose_with(ann, findings)) == "409 {code}"
      expect ann.get("/proposal").body == saved
    }

    expect propose_with(ann, [buried]).body == propose_with(ann, [unreal]).body
    expect refusal_of(ann.propose([964, 964], [buried])) == "409 repeated_layer"

    keyed = ann.with_key(1)
    for _ in 0..2 {
      expect refusal_of(propose_with(keyed, [buried])) == "409 unknown_layer"
    }

    class.close()
    expect refusal_of(propose_with(ann, [buried])) == "409 season_closed"
  })
}

const misshapen = [
  `{"layer":198}`,
  `{"layer":198,"youngest":2,"oldest":1}`,
  `{"layer":198,"youngest":-1}`,
  `{"layer":198,"oldest":100001}`,
  `{"layer":198,"oldest":1.5}`,
  `{"layer":198,"youngest":null,"oldest":1}`,
  `{"layer":198,"oldest":1,"older":703}`,
  `{"youngest":1,"oldest":2}`,
  `{"older":703}`,
  `{"older":703,"younger":703}`,
  `{"older":703,"younger":964,"layer":198}`,
  `{"older":703,"younger":964,"oldest":1}`,
  `{"older":703,"younger":964,"standing":"supported"}`,
  `{"older":964,"younger":419,"samples":[1,1]}`,
  `{"older":964,"younger":419,"samples":[1,2,3,4,5,6,7,8,9,10,11]}`,
  `{"older":964,"younger":419,"samples":null}`,
  `{}`,
  `null`,
]

test "a finding of any other shape gets 400, as do more than 100" {
  with_server(() => {
    (_, ann) = send_five_tubes()
    widest = `{"layer":198,"youngest":0,"oldest":100000,"samples":[]}`
    expect propose_with(ann, [widest, `{"layer":964,"youngest":7,"oldest":7}`]).status() == 200

    saved = propose_with(ann, seven_findings).body
    for finding in misshapen { expect propose_with(ann, [finding]).status() == 400 }
    expect refusal_of(propose_with(ann, List.filled(100, dug_order))) == "409 repeated_finding"
    expect propose_with(ann, List.filled(101, dug_order)).status() == 400

    null_list = `{"oldest_first":[964],"argument":"So.","findings":null}`
    expect ann.put("/proposal", null_list).status() == 400
    expect ann.get("/proposal").body == saved
  })
}

// Each finding's standing, `through` and `rests_on`.
fn standings(reply: Reply) -> List<Text> {
  List.filled_by(reply.int_at("findings.size"), i => {
    (through, rests_on) =
      (reply.json_at("findings.{i}.through"), reply.json_at("findings.{i}.rests_on"))
    "{reply.text_at("findings.{i}.standing")} {through} {rests_on}"
  })
}

const unsupported = "unsupported [] []"

test "a finding's standing follows the evidence, without being proposed again" {
  with_server(() => {
    (class, ann) = send_five_tubes()
    var expected = Map.of(seven_findings, finding => (finding, copy unsupported))
    expected[dug_order] = "supported [964,198,703] []"
    expected[upside_down_order] = "refuted [460,543] []"
    expect standings(propose_with(ann, seven_findings)) == expected.values()

    // The bracketed age needs tube 3, which is in a contradiction until tube 2 is set aside.
    class.pass_days(3)
    expected[dated_order] = "supported [] [1,5]"
    expected[misled_age] = "supported [] [4]"
    expected[too_young_age] = "refuted [] [1]"
    expect standings(ann.get("/proposal")) == expected.values()

    ann.set_aside(2)
    expected[bracketed_age] = "supported [] [1,3]"
    expect standings(ann.get("/proposal")) == expected.values()
    expect ann.get("/assessment").status() == 403

    ann.set_aside(1)
    for finding in [dated_order, bracketed_age, too_young_age] { expected[finding] = unsupported }
    expect standings(ann.get("/proposal")) == expected.values()
  })
}

test "one year decides a standing, and findings outlast a restart" {
  with_server(() => {
    (class, ann) = send_five_tubes()
    class.pass_days(3)
    ann.set_aside(2)
    first = propose_with(ann, seven_findings)
    expect first.json_at("findings.5")
      == `{"layer":964,"oldest":1289,"samples":[],"standing":"refuted","through":[],"rests_on":[1]}`

    near_misses = [bracketed_age.replace("1900", "1899"), too_young_age.replace("1289", "1290")]
    expect standings(propose_with(ann, near_misses)) == [unsupported, unsupported]
    third = first.body.replace(`"revision":1`, `"revision":3`)
    expect propose_with(ann, seven_findings).body == third

    kill()
    start([])
    expect ann.get("/proposal").body == third
  })
}

test "a repeated proposal is judged by the evidence as it is by then" {
  with_server(() => {
    (class, ann) = send_five_tubes()
    keyed = ann.with_key(1)
    expect standings(propose_with(keyed, [dated_order])) == [unsupported]
    class.pass_days(3)
    expect standings(propose_with(keyed, [dated_order])) == ["supported [] [1,5]"]
  })
}

// One field of each item in a list, as JSON.
fn column(reply: Reply, list: Str, field: Str) -> Text {
  List.filled_by(reply.int_at("{list}.size"), i => reply.json_at("{list}.{i}.{field}")).join(" ")
}

const tally_of_seven = `{"shown":3,"misled":1,"lucky":1,"wrong":2}`
const no_tally = `{"shown":0,"misled":0,"lucky":0,"wrong":0}`

test "the assessment tells shown findings from lucky ones, and credits their samples" {
  with_server(() => {
    (class, ann) = send_five_tubes()
    bo = class.add_player("bo")
    class.pass_days(3)
    ann.set_aside(2)
    proposed = propose_with(ann, seven_findings)
    class.close()

    found = ann.get("/assessment")
    for i in 0..7 {
      expect found.json_at("findings.{i}")
        .starts_with(proposed.json_at("findings.{i}").trim_suffix("}"))
    }

    expect column(found, "findings", "verdict")
      == `"shown" "shown" "shown" "misled" "lucky" "wrong" "wrong"`
    expect column(found, "findings", "misled_by") == "[] [] [] [4] [] [] []"
    expect column(found, "samples", "findings_shown") == "2 0 1 0 1"
    expect found.json_at("tally") == tally_of_seven
    expect found.json_at("pairs") == `{"right":3,"wrong":0,"missed":63}`

    silent = bo.get("/assessment")
    expect silent.json_at("findings") == "[]" and silent.json_at("tally") == no_tally
  })
}

test "mixed sand can show a true finding, but not if the season closes before its result" {
  with_server(() => {
    (class, ann) = send_five_tubes()
    expect propose_with(ann, [`{"layer":460,"oldest":5000,"samples":[4]}`]).status() == 200
    (days, verdict, count) = each((2, "lucky", 0), (3, "shown", 1))
    class.pass_days(days)
    class.close()

    found = ann.get("/assessment")
    expect found.text_at("findings.0.verdict") == verdict
    expect found.json_at("findings.0.misled_by") == "[]"
    expect found.int_at("samples.3.findings_shown") == count
  })
}

test "a true finding that mixed sand refutes is lucky" {
  with_server(() => {
    (class, ann) = send_five_tubes()
    class.pass_days(3)
    expect standings(propose_with(ann, [`{"layer":543,"oldest":3000}`])) == ["refuted [] [4]"]
    class.close()
    expect ann.get("/assessment").text_at("findings.0.verdict") == "lucky"
  })
}

test "the instructor's list has each team's tally, and no student sees it" {
  with_server(() => {
    (class, ann) = send_five_tubes()
    _ = class.add_team("Silent")
    expect class.add_player("cy").propose([964]).status() == 200
    class.pass_days(3)
    ann.set_aside(2)
    expect propose_with(ann, seven_findings).status() == 200
    if each(true, false) { class.close() }

    expect column(class.instructor.get("{class.path}/teams"), "teams", "tally")
      == "{tally_of_seven} {no_tally} {no_tally}"
    expect ann.client.get("{class.path}/teams").status() == 403
    expect not class.instructor.post("{class.path}/teams", `{"name":"Late"}`).contains("tally")
  })
}
