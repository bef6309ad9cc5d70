import tasks
import server/scenarios { power_loss, start }
import ../scenes { admin, known_season, refusal_of, target, with_server }

with scenarios

test "a dig outlasts a power cut, and leaves other teams' soil alone" {
  with_server(() => {
    class = known_season(admin())
    (ann, bo) = (class.add_player("ann"), class.add_player("bo"))
    dug = ann.dig("E1", 964)
    expect dug.int_at("uncovered.layer") == 198 and dug.int_at("digs_left") == 2

    power_loss()
    start([])
    trench = ann.get("/trench")
    expect trench.int_at("surface.E1.layer") == 198 and trench.int_at("digs.0.removed.layer") == 964
    expect refusal_of(ann.dig("E1", 964)) == "409 soil_removed"
    expect bo.get("/trench").int_at("surface.E1.layer") == 964
  })
}

test "a team digs to bedrock over two days" {
  with_server(() => {
    class = known_season(admin())
    ann = class.add_player("ann")
    for layer in [964, 198, 703] { expect ann.dig("E1", layer).status() == 201 }
    expect refusal_of(ann.dig("E1", 460)) == "409 no_digs_left"

    class.pass_days(1)
    expect ann.dig("E1", 460).text_at("uncovered.cause") == "floor"
    expect ann.dig("E1", 543).json_at("uncovered") == "null"
    expect ann.get("/trench").json_at("surface.E1") == "null"
  })
}

test "only the team digs, on the site, and while the season is open" {
  with_server(() => {
    class = known_season(admin())
    ann = class.add_player("ann")
    expect class.instructor.post("{ann.path}/digs", target("E1", 964)).status() == 403
    expect refusal_of(ann.dig("J10", 964)) == "409 outside_site"
    expect ann.dig("1E", 964).status() == 400

    class.close()
    expect refusal_of(ann.dig("E1", 964)) == "409 season_closed"
  })
}

test "teammates who dig at once remove each soil once, and share the day's digs" {
  with_server(() => {
    class = known_season(admin())
    ann = class.add_player("ann")
    mates = [ann, class.enroll("bo", ann.path)]
    squares = ["E1", "E1", "E2", "E3", "E4"]
    statuses = simulate(only: [], () => {
      tasks.map_index(squares.size, i => mates[i % 2].dig(squares[i], 964).status())
    })

    expect statuses.sorted() == [201, 201, 201, 409, 409]
    expect statuses[..2].has(409)
    expect ann.get("/trench").int_at("digs.size") == 3
  })
}
