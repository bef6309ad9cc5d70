import server/scenarios
import ../scenes { Player, admin, known_season, with_server }

with scenarios

test "a team revises its proposal until the answer is out" {
  with_server(() => {
    class = known_season(admin())
    ann = class.add_player("ann")
    expect ann.get("/proposal").status() == 404
    expect ann.propose([]).status() == 400
    expect ann.propose([198, 964]).text_at("error") == "unknown_layer"

    expect ann.dig("E1", 964).status() == 201
    upside_down = ann.propose([964, 198])
    expect upside_down.json_at("against_layering") == "[[964,198]]"
    expect upside_down.json_at("left_out") == "[419]"
    expect ann.propose([198, 964, 419]).json_at("against_layering") == "[]"

    class.close()
    expect ann.propose([419]).text_at("error") == "season_closed"
    expect class.instructor.get("{ann.path}/proposal").json_at("oldest_first") == "[198,964,419]"
  })
}

fn stored_bytes() -> Int {
  scenarios.stored_rows().sum(row => row.key.size + row.value.size)
}

test "handing in a long argument again and again doesn't store it each time" {
  with_server(() => {
    ann = known_season(admin()).add_player("ann")
    argument = "x".repeat(20_000)
    body = json.object().put("oldest_first", List.filled(1, 964)).put("argument", argument).finish()
    expect ann.client.put("{ann.path}/proposal", body).status() == 200

    before = stored_bytes()
    for key in 0..5 {
      client = ann.client.with_header("idempotency-key", "key-{key}")
      expect client.put("{ann.path}/proposal", body).status() == 200
    }

    expect stored_bytes() - before < argument.size
  })
}

test "a late repeat doesn't undo a revision, and a reused key isn't taken for a saved one" {
  with_server(() => {
    ann = known_season(admin()).add_player("ann")
    keyed = Player { ..ann, client: ann.client.with_header("idempotency-key", "key-1") }
    first = keyed.propose([964])
    expect ann.propose([964, 419]).status() == 200
    expect keyed.propose([964]).body == first.body
    expect keyed.propose([419]).text_at("error") == "key_reused"
    expect ann.get("/proposal").json_at("oldest_first") == "[964,419]"
  })
}
