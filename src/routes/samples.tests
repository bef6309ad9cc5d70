import tasks
import server/scenarios
import ../scenes { Player, admin, known_season, target, with_server }

with scenarios

test "a range arrives three days after the tube is sent, even if its soil has since been dug" {
  with_server(() => {
    class = known_season(admin())
    ann = class.add_player("ann")
    expect ann.sample("E1", 964).text_at("status") == "sealed"
    expect ann.dig("E1", 964).status() == 201
    expect ann.sample("E1", 964).text_at("error") == "soil_removed"
    expect ann.post("/samples/1/send").int_at("due_on") == 4
    expect ann.post("/samples/2/send").status() == 404

    class.pass_days(2)
    waiting = ann.get("/samples")
    expect waiting.text_at("samples.0.status") == "at_lab" and not waiting.contains("oldest")
    expect waiting.int_at("tubes_left") == 9 and waiting.int_at("dates_left") == 4

    class.pass_days(1)
    dated = ann.get("/samples")
    expect dated.int_at("samples.0.age.youngest") <= 1_367 <= dated.int_at("samples.0.age.oldest")
  })
}

test "a tube that saw light, in the ground or out of it, costs a date and gives no age" {
  with_server(() => {
    class = known_season(admin())
    ann = class.add_player("ann")
    expect ann.sample("E1", 964).status() == 201
    opened = ann.post("/samples/1/open")
    expect opened.text_at("status") == "opened" and opened.text_at("grains") == "clean"

    class.pass_days(2)
    expect ann.sample("E1", 964).text_at("status") == "sealed"
    for number in [1, 2] { expect ann.post("/samples/{number}/send").status() == 200 }

    class.pass_days(3)
    results = ann.get("/samples")
    for i in 0..2 {
      expect results.text_at("samples.{i}.status") == "exposed_to_light"
    }

    expect results.int_at("dates_left") == 3 and not results.contains("oldest")
  })
}

test "tubes that are sent at once can't overspend the team's dates" {
  with_server(() => {
    ann = known_season(admin()).add_player("ann")
    for _ in 0..6 { expect ann.sample("A1", 419).status() == 201 }
    replies = simulate(only: [], () => tasks.map_index(6, i => ann.post("/samples/{i + 1}/send")))
    expect replies.map(reply => reply.status()).sorted() == [200, 200, 200, 200, 200, 409]
  })
}

test "a teammate who sends the last date's tube again is told that it has gone" {
  with_server(() => {
    class = known_season(admin())
    ann = class.add_player("ann")
    for _ in 0..5 { ann.date("A1", 419) }
    expect class.enroll("bo", ann.path).post("/samples/5/send").text_at("error") == "already_sent"
  })
}

fn sample_with_key(player: Player, key: Int) -> scenarios.Reply {
  client = player.client.with_header("idempotency-key", "key-{key}")
  client.post("{player.path}/samples", target("A1", 419))
}

test "whatever fails, an acknowledged sample is kept and a retry doesn't use a second tube" {
  with_server(() => {
    ann = known_season(admin()).add_player("ann")
    replies = simulate(() => tasks.map_index(2, key => sample_with_key(ann, key)))
    acknowledged = replies.count(reply => reply.end is :status(201))
    expect ann.get("/samples").int_at("samples.size") >= acknowledged

    for key in 0..2 { expect sample_with_key(ann, key).status() == 201 }
    expect ann.get("/samples").int_at("tubes_left") == 8
  })
}
