import server/scenarios
import ../scenes { admin, known_season, with_server }

with scenarios

test "a team revises its proposal until the answer is out" {
  with_server(() => {
    class = known_season(admin())
    ann = class.add_player("ann")
    expect ann.get("/proposal").status() == 404
    expect ann.propose([]).status() == 400
    expect ann.propose([198, 964]).text_at("error") == "unknown_layer"

    expect ann.dig("E1", 964).status() == 201
    upside_down = ann.propose([964, 198])
    expect upside_down.json_at("against_layering") == "[[964,198]]"
    expect upside_down.json_at("left_out") == "[419]"
    expect ann.propose([198, 964, 419]).json_at("against_layering") == "[]"

    class.close()
    expect ann.propose([419]).text_at("error") == "season_closed"
    expect class.instructor.get("{ann.path}/proposal").json_at("oldest_first") == "[198,964,419]"
  })
}
