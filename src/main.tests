import json
import server/scenarios { Call }
import ./scenes { Class, Player, admin, known_season, target, with_server }

// JSON needs six bytes for each of these characters.
fn longest_text(size: Size) -> Text { "\u{1}".repeat(size) }

// One request for each route that writes, with as much in it as that route takes.
fn largest_writes(class: Class, player: Player) -> List<Call> {
  (lab, ann, team) = (class.instructor, player.client, player.path)
  named = json.object().put("name", longest_text(200)).finish()
  order: List<Int> = [964, 198]
  proposal = json.object().put("oldest_first", order).put("argument", longest_text(20_000)).finish()
  score = json.object().put("points", 1).put("comment", longest_text(20_000)).finish()
  [
    lab.new_request("POST", "/seasons", named),
    lab.new_request("POST", "{class.path}/teams", named),
    ann.new_request("POST", "{team}/digs", target("E1", 964)),
    ann.new_request("POST", "{team}/samples", target("E1", 198)),
    ann.new_request("POST", "{team}/samples/1/open", ""),
    ann.new_request("POST", "{team}/samples/1/send", ""),
    ann.new_request("DELETE", "{team}/samples/1/send", ""),
    ann.new_request("PUT", "{team}/samples/1/set-aside", ""),
    ann.new_request("DELETE", "{team}/samples/1/set-aside", ""),
    ann.new_request("PUT", "{team}/proposal", proposal),
    lab.new_request("PUT", "{class.path}/day", `{"day":2}`),
    lab.new_request("POST", "{class.path}/close", ""),
    lab.new_request("PUT", "{team}/score", score),
    lab.new_request("DELETE", "{team}/members/ann", ""),
    lab.new_request("PUT", "{team}/members/ann", ""),
    lab.new_request("PUT", "/accounts/ann/role", `{"role":"instructor"}`),
  ]
}

test "every write can be repeated for the same reply, and keeps little in memory for that"
    with scenarios {
  with_server(() => {
    class = known_season(admin())
    writes = largest_writes(class, class.add_player("ann"))
    expect writes.size == scenarios.served_routes().count(((method, path)) => {
      method != "GET" and path is not "/join" | "/login" | "/logout"
    })

    for i, write in writes {
      var keyed = copy write
      keyed.headers.push(("idempotency-key", "key-{i}"))
      (first, repeat) = (keyed.send(), keyed.send())
      expect first.status() < 300
      expect repeat.status() == first.status() and repeat.body == first.body
    }

    kept = scenarios.stored_rows("kit_keys_used")
    expect kept.size == writes.size + 1  // One more row withholds Ann's replies, since she left.
    for row in kept { expect row.value.size < 3_000 }
  })
}

test "a name may have 200 bytes, and an argument or a comment 20,000, but no more" with scenarios {
  (extra, fits) = each(("", true), ("x", false))
  with_server(() => {
    class = known_season(admin())
    (lab, ann) = (class.instructor, class.add_player("ann"))
    named = json.object().put("name", "é".repeat(100) + extra).finish()
    for path in ["/seasons", "{class.path}/teams"] {
      expect lab.post(path, named).status() == if fits { 201 } else { 400 }
    }

    text = "x".repeat(20_000) + extra
    proposal = json.object().put("oldest_first", List.filled(1, 964)).put("argument", text).finish()
    expect ann.put("/proposal", proposal).status() == if fits { 200 } else { 400 }

    class.close()
    score = json.object().put("points", 1).put("comment", text).finish()
    expect lab.put("{ann.path}/score", score).status() == if fits { 204 } else { 400 }
  })
}
