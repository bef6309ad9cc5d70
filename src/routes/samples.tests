import tasks
import server/scenarios { anonymous, kill, start }
import ../game/season { Terms }
import ../scenes { Class, Player, admin, known_season, refusal_of, with_server }

with scenarios

test "a range arrives three days after the tube is sent, even if its soil has since been dug" {
  with_server(() => {
    class = known_season(admin())
    ann = class.add_player("ann")
    expect ann.sample("E1", 964).text_at("status") == "sealed"
    expect ann.dig("E1", 964).status() == 201
    expect refusal_of(ann.sample("E1", 964)) == "409 soil_removed"
    expect ann.post("/samples/1/send").int_at("due_on") == 4
    expect ann.post("/samples/2/send").status() == 404

    class.pass_days(2)
    waiting = ann.get("/samples")
    expect waiting.text_at("samples.0.status") == "at_lab" and not waiting.contains("oldest")
    expect waiting.int_at("tubes_left") == 9 and waiting.int_at("dates_left") == 4

    class.pass_days(1)
    dated = ann.get("/samples")
    expect dated.int_at("samples.0.age.youngest") <= 1_367 <= dated.int_at("samples.0.age.oldest")
  })
}

test "teams that date the same soil on different days each wait, and get the same range" {
  with_server(() => {
    class = known_season(admin())
    (ann, bob) = (class.add_player("ann"), class.add_player("bob"))
    ann.date("E1", 964)
    class.pass_days(1)
    bob.date("E1", 964)
    class.pass_days(3)

    for (player, due_on) in [(ann, 4), (bob, 5)] {
      tubes = player.get("/samples")
      expect tubes.int_at("samples.0.due_on") == due_on
      expect tubes.text_at("samples.0.status") == "dated"
      expect tubes.json_at("samples.0.age") == `{"youngest":1290,"oldest":1470}`
    }
  })
}

test "a tube that saw light, in the ground or out of it, costs a date and gives no age" {
  with_server(() => {
    class = known_season(admin())
    ann = class.add_player("ann")
    expect ann.sample("E1", 964).status() == 201
    opened = ann.post("/samples/1/open")
    expect opened.text_at("status") == "opened" and opened.text_at("grains") == "clean"

    class.pass_days(2)
    expect ann.sample("E1", 964).text_at("status") == "sealed"
    for number in [1, 2] { expect ann.post("/samples/{number}/send").status() == 200 }

    class.pass_days(3)
    results = ann.get("/samples")
    for i in 0..2 {
      expect results.text_at("samples.{i}.status") == "exposed_to_light"
    }

    expect results.int_at("dates_left") == 3 and not results.contains("oldest")
  })
}

test "tubes that are sent at once can't overspend the team's dates" {
  with_server(() => {
    ann = known_season(admin()).add_player("ann")
    for _ in 0..6 { expect ann.sample("A1", 419).status() == 201 }
    replies = simulate(only: [], () => tasks.map_index(6, i => ann.post("/samples/{i + 1}/send")))
    expect replies.map(reply => reply.status()).sorted() == [200, 200, 200, 200, 200, 409]
  })
}

test "a teammate who sends the last date's tube again is told that it has gone" {
  with_server(() => {
    class = known_season(admin())
    ann = class.add_player("ann")
    for _ in 0..5 { ann.date("A1", 419) }
    expect refusal_of(class.enroll("bo", ann.path).post("/samples/5/send")) == "409 already_sent"
  })
}

test "whatever fails, an acknowledged sample is kept and a retry doesn't use a second tube" {
  with_server(() => {
    ann = known_season(admin()).add_player("ann")
    replies = simulate(() => tasks.map_index(2, key => ann.with_key(key).sample("A1", 419)))
    acknowledged = replies.count(reply => reply.end is :status(201))
    expect ann.get("/samples").int_at("samples.size") >= acknowledged

    for key in 0..2 { expect ann.with_key(key).sample("A1", 419).status() == 201 }
    expect ann.get("/samples").int_at("tubes_left") == 8
  })
}

// Tube 1 is from 964, 2 and 3 from the mixed sand 198, and 4 from 703. On day 1 of two field days,
// the team spends both of its dates on tubes 1 and 2, and states a finding that cites tube 1.
fn send_two_of_four_tubes() -> (Class, Player) {
  class = known_season(admin(), Terms { field_days: 2, dates: 2 })
  ann = class.add_player("ann")
  expect ann.sample("E1", 964).status() == 201
  expect ann.dig("E1", 964).status() == 201
  for _ in 0..2 { expect ann.sample("E1", 198).status() == 201 }
  expect ann.dig("E1", 198).status() == 201
  expect ann.sample("E1", 703).status() == 201
  for number in [1, 2] { expect ann.post("/samples/{number}/send").status() == 200 }
  finding = `{"layer":964,"youngest":1290,"samples":[1]}`
  expect ann.propose([703, 198, 964], [finding]).status() == 200
  (class, ann)
}

fn dates_left(player: Player) -> Int { player.get("/samples").int_at("dates_left") }

test "a withdrawn tube's date can go to another, and a refused withdrawal changes nothing" {
  with_server(() => {
    (class, ann) = send_two_of_four_tubes()
    expect refusal_of(ann.post("/samples/4/send")) == "409 no_dates_left"
    expect ann.post("/samples/3/open").text_at("grains") == "mixed"

    withdrawn = ann.withdraw(2)
    expect withdrawn.status() == 200 and withdrawn.int_at("number") == 2
    expect withdrawn.text_at("status") == "sealed" and not withdrawn.contains("due_on")
    expect dates_left(ann) == 1 and ann.get("/samples").int_at("tubes_left") == 6

    sent = ann.post("/samples/4/send")
    expect sent.text_at("status") == "at_lab" and sent.int_at("due_on") == 4
    expect dates_left(ann) == 0

    saved = ann.get("/samples").body
    for number in [2, 3] { expect refusal_of(ann.withdraw(number)) == "409 not_sent" }
    expect refusal_of(ann.withdraw(5)) == "404 no_such_sample"

    outsiders = [(class.instructor, 403), (class.add_player("bo").client, 404), (anonymous(), 401)]
    for (client, status) in outsiders {
      expect Player { client, path: ann.path }.withdraw(1).status() == status
    }

    expect ann.get("/samples").body == saved
  })
}

test "a withdrawal outlasts a restart, and its tube gives no age and supports nothing" {
  with_server(() => {
    (class, ann) = send_two_of_four_tubes()
    expect ann.withdraw(2).status() == 200 and ann.post("/samples/4/send").status() == 200

    // The fieldwork is over by day 3, and tube 1 is due tomorrow.
    class.pass_days(2)
    expect ann.withdraw(1).status() == 200

    kill()
    start([])
    class.pass_days(1)
    tubes = ann.get("/samples")
    expect tubes.text_at("samples.3.status") == "dated" and tubes.int_at("dates_left") == 1
    expect tubes.json_at("samples.3.age") == `{"youngest":1680,"oldest":1900}`
    for i in 0..2 {
      expect tubes.text_at("samples.{i}.status") == "sealed"
      expect not tubes.json_at("samples.{i}").contains(`"age"`)
    }

    found = ann.get("/chronology")
    expect found.json_at("contradictions") == "[]"
    last = "layers.{found.int_at("layers.size") - 1}"
    expect found.int_at("{last}.layer") == 964
    expect found.int_at("{last}.oldest.years") == 1_900
      and found.json_at("{last}.youngest") == "null"
    expect ann.get("/proposal").text_at("findings.0.standing") == "unsupported"
  })
}

test "a withdrawn tube stays opened and set aside if it was, and can be opened if it wasn't" {
  with_server(() => {
    (class, ann) = send_two_of_four_tubes()
    expect ann.post("/samples/3/open").status() == 200 and ann.withdraw(1).status() == 200

    // Neither a restart nor the end of the fieldwork makes a difference.
    kill()
    start([])
    class.pass_days(3)
    expect ann.post("/samples/3/send").status() == 200
    ann.set_aside(3)

    tube = ann.withdraw(3)
    expect tube.text_at("status") == "opened" and tube.text_at("grains") == "mixed"
    expect tube.json_at("is_set_aside") == "true" and not tube.contains("due_on")
    expect dates_left(ann) == 1
    expect ann.post("/samples/1/open").text_at("grains") == "clean"
  })
}

test "a tube that's sent again waits afresh, and counts as sent once the season closes" {
  with_server(() => {
    (class, ann) = send_two_of_four_tubes()
    bo = class.add_player("bo")
    expect bo.sample("A1", 419).status() == 201

    // Tube 4 takes the place of 2. Tube 3 is opened, sent and withdrawn in the place of 1.
    expect ann.withdraw(2).status() == 200 and ann.post("/samples/4/send").status() == 200
    expect ann.withdraw(1).status() == 200
    for move in ["open", "send"] { expect ann.post("/samples/3/{move}").status() == 200 }
    expect ann.withdraw(3).status() == 200

    kill()
    start([])
    class.pass_days(3)
    expect ann.post("/samples/1/send").int_at("due_on") == 7 and dates_left(ann) == 0

    class.pass_days(2)
    expect ann.get("/samples").text_at("samples.0.status") == "at_lab"

    class.pass_days(1)
    (tubes, proposal) = (ann.get("/samples"), ann.get("/proposal"))
    expect tubes.text_at("samples.0.status") == "dated"
    expect tubes.json_at("samples.0.age") == `{"youngest":1290,"oldest":1470}`
    expect proposal.text_at("findings.0.standing") == "supported"
    expect proposal.json_at("findings.0.rests_on") == "[1]"

    expect bo.post("/samples/1/send").status() == 200
    class.close()
    expect refusal_of(bo.withdraw(1)) == "409 season_closed"
    expect bo.get("/samples").text_at("samples.0.status") == "at_lab"

    assessment = ann.get("/assessment")
    for i, was_sent in [true, false, false, true] {
      expect assessment.json_at("samples.{i}.was_sent") == "{was_sent}"
    }
  })
}

test "a team can't read a result and then have its date back" {
  with_server(() => {
    (class, ann) = send_two_of_four_tubes()
    expect ann.withdraw(2).status() == 200
    for move in ["open", "send"] { expect ann.post("/samples/2/{move}").status() == 200 }
    class.pass_days(3)
    results = ann.get("/samples")
    for i, status in ["dated", "exposed_to_light"] {
      expect results.text_at("samples.{i}.status") == status
      expect refusal_of(ann.withdraw(i + 1)) == "409 already_reported"
    }

    expect refusal_of(ann.post("/samples/4/send")) == "409 no_dates_left"
    expect ann.get("/samples").body == results.body
  })
}

test "teammates who withdraw the same tube at once get one date back" {
  with_server(() => {
    class = known_season(admin())
    ann = class.add_player("ann")
    ann.date("A1", 419)
    team = [ann, class.enroll("bo", ann.path), class.enroll("cy", ann.path)]
    replies = simulate(only: [], () => tasks.map_index(3, i => team[i].withdraw(1)))
    expect replies.map(reply => reply.status()).sorted() == [200, 409, 409]
    expect dates_left(ann) == 5
  })
}

test "a team that withdraws a tube as its day begins gets the date or the result, and not both" {
  with_server(() => {
    class = known_season(admin(), Terms { dates: 1, lab_days: 1 })
    ann = class.add_player("ann")
    ann.date("A1", 419)
    calls = [
      ann.client.new_request("DELETE", "{ann.path}/samples/1/send", ""),
      class.instructor.new_request("PUT", "{class.path}/day", `{"day":2}`),
    ]

    replies = simulate(only: [], () => tasks.map_index(2, i => calls[i].send()))
    expect replies[1].status() == 200
    status = ann.get("/samples").text_at("samples.0.status")
    expect (replies[0].status(), status, dates_left(ann)) is (200, "sealed", 1) | (409, "dated", 0)
  })
}

test "whatever fails, an acknowledged withdrawal is kept and a late retry doesn't undo a new send" {
  with_server(() => {
    (_, ann) = send_two_of_four_tubes()
    keyed = ann.with_key(1)
    reply = simulate(() => keyed.withdraw(1))
    if reply.end is :status(200) { expect dates_left(ann) == 1 }
    expect keyed.withdraw(1).status() == 200 and dates_left(ann) == 1

    expect ann.post("/samples/1/send").status() == 200
    expect keyed.withdraw(1).text_at("status") == "sealed"
    expect ann.get("/samples").text_at("samples.0.status") == "at_lab" and dates_left(ann) == 0
  })
}

test "a late retry of a send doesn't undo a withdrawal" {
  with_server(() => {
    ann = known_season(admin()).add_player("ann")
    expect ann.sample("A1", 419).status() == 201
    keyed = ann.with_key(1)
    sent = keyed.post("/samples/1/send")
    expect ann.withdraw(1).status() == 200
    expect keyed.post("/samples/1/send").body == sent.body and dates_left(ann) == 5
  })
}
