import server/scenarios
import ../scenes { admin, known_season, refusal_of, with_server }

with scenarios

test "only the instructor scores a team, and only once the season is closed" {
  with_server(() => {
    class = known_season(admin())
    (ann, bo) = (class.add_player("ann"), class.add_player("bo"))
    (path, score) = ("{ann.path}/score", `{"points":70,"comment":"Dig deeper."}`)
    expect ann.propose([964, 419]).status() == 200
    expect refusal_of(class.instructor.put(path, score)) == "409 season_open"

    class.close()
    expect ann.client.put(path, score).status() == 403
    expect class.instructor.put(path, `{"points":101}`).status() == 400
    expect class.instructor.put("{bo.path}/score", score).status() == 204
    expect class.instructor.put(path, score).status() == 204

    expect ann.get("/assessment").json_at("score") == score
    expect bo.client.get("{ann.path}/assessment").status() == 404
    teams = class.instructor.get("{class.path}/teams")
    expect teams.int_at("teams.0.points") == 70 and teams.json_at("teams.1.has_proposal") == "false"
  })
}

test "afterward, a team learns how its order did, and which samples were worth taking" {
  with_server(() => {
    class = known_season(admin())
    ann = class.add_player("ann")
    class.pass_days(2)
    expect ann.sample("A1", 419).status() == 201
    ann.date("E1", 964)
    expect ann.dig("E1", 964).status() == 201
    ann.date("E1", 198)
    expect ann.propose([198, 419, 964]).status() == 200
    expect refusal_of(ann.get("/assessment")) == "403 still_hidden"

    class.close()
    found = ann.get("/assessment")
    expect found.json_at("pairs") == `{"right":2,"wrong":1,"missed":63}`
    for i, verdict in ["sound", "exposed_to_light", "dates_too_old"] {
      expect found.text_at("samples.{i}.verdict") == verdict
    }

    expect found.int_at("samples.2.true_age") == 1_733
    expect found.json_at("samples.0.was_sent") == "false"
  })
}

test "correcting a score's points keeps its comment, and an empty comment clears it" {
  with_server(() => {
    class = known_season(admin())
    ann = class.add_player("ann")
    class.close()
    steps = [
      (`{"points":50}`, 204, `{"points":50,"comment":""}`),
      (`{"points":60,"comment":"Long feedback"}`, 204, `{"points":60,"comment":"Long feedback"}`),
      (`{"points":65}`, 204, `{"points":65,"comment":"Long feedback"}`),
      (`{"points":70,"comment":null}`, 400, `{"points":65,"comment":"Long feedback"}`),
      (`{"points":65,"comment":""}`, 204, `{"points":65,"comment":""}`),
    ]

    for (sent, status, kept) in steps {
      expect class.instructor.put("{ann.path}/score", sent).status() == status
      expect ann.get("/assessment").json_at("score") == kept
    }
  })
}

type TeamIndex = Int where 0 <= it < 2
data Marks is Json { points: Points, comment: Comment? }
data Marking { team: TeamIndex, is_by_student: Bool, marks: Marks }

test "whoever scores whom, a team's comment is the last that its instructor sent it" (
  markings: [Marking; 20],
) {
  with_server(() => {
    class = known_season(admin())
    teams = [class.add_player("ann"), class.add_player("bo")]
    class.close()
    for done, marking in markings {
      scored = teams[marking.team]
      sender = if marking.is_by_student { scored.client } else { class.instructor }
      reply = sender.put("{scored.path}/score", json.encode(marking.marks))
      expect reply.status() == if marking.is_by_student { 403 } else { 204 }

      for team, player in teams {
        given = markings[..done + 1].filter(it => it.team == team and not it.is_by_student)
        comment = given.filter_map(it => it.marks.comment).last() else ""
        expect json.decode<Marks?>(player.get("/assessment").json_at("score"))
          == given.last().map(it => Marks { points: it.marks.points, comment })
      }
    }
  })
}

test "a tube that was opened to check its grains is no blunder, unless it cost a date" {
  with_server(() => {
    class = known_season(admin())
    ann = class.add_player("ann")
    for _ in 0..3 { expect ann.sample("E1", 964).status() == 201 }
    for move in ["1/open", "2/open", "2/send", "3/open", "3/send"] {
      expect ann.post("/samples/{move}").status() == 200
    }

    expect ann.withdraw(3).status() == 200
    class.pass_days(2)
    for _ in 0..2 { expect ann.sample("E1", 964).status() == 201 }
    expect ann.dig("E1", 964).status() == 201
    for _ in 0..2 { expect ann.sample("E1", 198).status() == 201 }
    for number in [5, 6] { expect ann.post("/samples/{number}/open").status() == 200 }

    found = class.instructor.get("{ann.path}/assessment")
    expect List.filled_by(7, i => found.text_at("samples.{i}.verdict")).join(" ")
      == "opened exposed_to_light opened exposed_to_light opened opened dates_too_old"
  })
}

test "a team that handed nothing in is scored like any other" {
  with_server(() => {
    class = known_season(admin())
    ann = class.add_player("ann")
    (path, score) = ("{ann.path}/score", `{"points":0,"comment":"Nothing came."}`)
    expect refusal_of(class.instructor.put(path, score)) == "409 season_open"

    class.close()
    expect class.instructor.put(path, score).status() == 204
    (found, teams) = (ann.get("/assessment"), class.instructor.get("{class.path}/teams"))
    expect found.json_at("score") == score and found.json_at("pairs") == "null"
    expect teams.json_at("teams.0.has_proposal") == "false" and teams.int_at("teams.0.points") == 0
  })
}

test "once a season is closed, every team can be scored, whatever it did and whoever is on it" {
  (has_dug, has_proposed, has_left) = (each(false, true), each(false, true), each(false, true))
  with_server(() => {
    class = known_season(admin())
    (ann, empty) = (class.add_player("ann"), class.add_team("Empty"))
    if has_dug { expect ann.dig("E1", 964).status() == 201 }
    if has_proposed { expect ann.propose([964]).status() == 200 }
    if has_left {
      expect class.instructor.delete("{ann.path}/members/ann").status() == 204
    }

    class.close()

    for team in [ann.path, empty, class.add_team("Late")] {
      expect class.instructor.put("{team}/score", `{"points":5}`).status() == 204
      expect class.instructor.get("{team}/assessment").int_at("score.points") == 5
    }
  })
}
