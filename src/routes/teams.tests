import server/scenarios
import ../scenes { admin, appoint, known_season, open_season, refusal_of, with_server }

with scenarios

test "a student finds their season and their team, and no other" {
  with_server(() => {
    class = open_season(admin())
    other_class = open_season(class.instructor)
    (ann, bo) = (class.add_player("ann"), class.add_player("bo"))
    _ = class.enroll("cy", ann.path)

    seasons = ann.client.get("/seasons")
    expect seasons.int_at("seasons.size") == 1
    expect "/teams/{seasons.text_at("seasons.0.your_team")}" == ann.path
    expect ann.get("").json_at("members") == `["ann","cy"]`
    expect ann.client.get(bo.path).status() == 404
    expect ann.client.get(other_class.path).status() == 404
    expect class.instructor.get("{class.path}/teams").int_at("teams.size") == 2
  })
}

test "a student is on one team at a time, and only the instructor moves them" {
  with_server(() => {
    class = open_season(admin())
    (ann, bo) = (class.add_player("ann"), class.add_player("bo"))
    expect refusal_of(class.instructor.put("{bo.path}/members/ann", "")) == "409 on_another_team"
    expect refusal_of(class.instructor.put("{bo.path}/members/lab", "")) == "409 is_instructor"
    expect class.instructor.delete("{bo.path}/members/ann").status() == 404
    expect ann.client.delete("{ann.path}/members/ann").status() == 403

    expect class.instructor.delete("{ann.path}/members/ann").status() == 204
    expect ann.get("").status() == 404
    expect class.instructor.put("{bo.path}/members/ann", "").status() == 204
  })
}

test "a student who has left a team can't see its work by repeating a request" {
  with_server(() => {
    class = known_season(admin())
    ann = class.add_player("ann")
    keyed = ann.with_key(1)
    expect keyed.dig("E1", 964).status() == 201
    expect class.instructor.delete("{ann.path}/members/ann").status() == 204
    expect refusal_of(keyed.dig("E1", 964)) == "409 already_done"
  })
}

test "a team keeps the work of a student who leaves, and she's still its author if she returns" {
  with_server(() => {
    class = known_season(admin())
    ann = class.add_player("ann")
    expect ann.dig("E1", 964).status() == 201
    expect ann.propose([198, 964]).status() == 200
    expect class.instructor.delete("{ann.path}/members/ann").status() == 204

    bob = class.enroll("bob", ann.path)
    (trench, proposal) = (bob.get("/trench"), bob.get("/proposal"))
    expect trench.int_at("surface.E1.layer") == 198 and trench.int_at("digs_left") == 2
    expect proposal.json_at("oldest_first") == "[198,964]" and proposal.int_at("revision") == 1
    expect refusal_of(bob.propose([198, 964])) == "409 proposal_changed"
    expect ann.propose([198, 964]).status() == 404

    expect class.put_on_team(ann.client, ann.path).propose([198, 964]).int_at("revision") == 2
  })
}

test "a team that's added to a closed season can read the history, but not play" {
  with_server(() => {
    class = known_season(admin())
    expect class.add_player("ann").propose([964]).status() == 200
    class.close()

    bob = class.add_player("bob")
    expect bob.client.get("{class.path}/history").int_at("oldest_first.size") == 12
    expect bob.get("/trench").int_at("digs_left") == 0
    for reply in [bob.dig("E1", 964), bob.sample("E1", 964), bob.propose([964])] {
      expect refusal_of(reply) == "409 season_closed"
    }
  })
}

test "a season is run only by its own instructor, until they're dismissed" {
  with_server(() => {
    class = open_season(appoint("ida"))
    ann = class.add_player("ann")
    expect appoint("jo").post("{class.path}/teams", `{"name":"Spies"}`).status() == 404

    expect admin().put("/accounts/ida/role", `{"role":"student"}`).status() == 204
    expect class.instructor.get(ann.path).status() == 404
    expect class.instructor.get("/seasons").int_at("seasons.size") == 0
  })
}
