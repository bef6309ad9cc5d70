import tasks
import server/scenarios { Reply, kill, start }
import ../scenes { Class, Player, admin, known_season, refusal_of, with_server }

with scenarios

test "a team revises its proposal until the answer is out" {
  with_server(() => {
    class = known_season(admin())
    ann = class.add_player("ann")
    expect ann.get("/proposal").status() == 404
    expect ann.propose([]).status() == 400
    expect refusal_of(ann.propose([198, 964])) == "409 unknown_layer"

    expect ann.dig("E1", 964).status() == 201
    upside_down = ann.propose([964, 198])
    expect upside_down.json_at("against_layering") == "[[964,198]]"
    expect upside_down.json_at("left_out") == "[419]"
    expect ann.propose([198, 964, 419]).json_at("against_layering") == "[]"

    class.close()
    expect refusal_of(ann.propose([419])) == "409 season_closed"
    expect class.instructor.get("{ann.path}/proposal").json_at("oldest_first") == "[198,964,419]"
  })
}

fn stored_bytes() -> Int {
  scenarios.stored_rows().sum(row => row.key.size + row.value.size)
}

test "handing in a long argument again and again doesn't store it each time" {
  with_server(() => {
    ann = known_season(admin()).add_player("ann")
    argument = "x".repeat(20_000)
    body = json.object().put("oldest_first", List.filled(1, 964)).put("argument", argument).finish()
    expect ann.put("/proposal", body).status() == 200

    before = stored_bytes()
    for key in 0..5 {
      expect ann.with_key(key).put("/proposal", body).status() == 200
    }

    expect stored_bytes() - before < argument.size
  })
}

test "a late repeat doesn't undo a revision, and a reused key isn't taken for a saved one" {
  with_server(() => {
    ann = known_season(admin()).add_player("ann")
    keyed = ann.with_key(1)
    first = keyed.propose([964])
    expect ann.propose([964, 419]).status() == 200
    expect keyed.propose([964]).body == first.body
    expect refusal_of(keyed.propose([419])) == "409 key_reused"
    expect ann.get("/proposal").json_at("oldest_first") == "[964,419]"
  })
}

test "once the season is closed, a repeat still gets its first reply, and a new proposal doesn't" {
  with_server(() => {
    class = known_season(admin())
    ann = class.add_player("ann")
    keyed = ann.with_key(1)
    first = keyed.propose([964])
    class.close()

    repeat = keyed.propose([964])
    expect repeat.status() == 200 and repeat.body == first.body and repeat.int_at("revision") == 1
    expect refusal_of(ann.propose([964])) == "409 season_closed"
  })
}

// A proposal's revision and order.
fn summary(reply: Reply) -> Text { "{reply.int_at("revision")} {reply.json_at("oldest_first")}" }

fn two_teammates() -> (Class, Player, Player) {
  class = known_season(admin())
  ann = class.add_player("ann")
  bob = class.enroll("bob", ann.path)
  (class, ann, bob)
}

const changed = "409 proposal_changed"

test "a teammate can't wipe out a proposal without knowing of it" {
  with_server(() => {
    (_, ann, bob) = two_teammates()
    hers = ann.propose([964], [`{"older":964,"younger":419}`])
    expect bob.propose([419]).status() == 409
    expect bob.get("/proposal").body == hers.body
  })
}

test "only its author may leave out a proposal's revision, and every other refusal comes first" {
  with_server(() => {
    (class, ann, bob) = two_teammates()
    expect refusal_of(ann.propose([964], replaces: 1)) == changed
    for revision in [1, 2] { expect ann.propose([964]).int_at("revision") == revision }

    expect refusal_of(bob.propose([419])) == changed
    for other in [1, 3, Int.max_value()] {
      expect refusal_of(bob.propose([419], replaces: other)) == changed
    }

    for misshapen in ["0", "null", "-1", "1.5", `"2"`, "true", "[2]"] {
      body = `{"oldest_first":[419],"argument":"So.","replaces":` + misshapen + "}"
      expect bob.put("/proposal", body).status() == 400
    }

    finding = `{"older":964,"younger":419}`
    expect refusal_of(bob.propose([703])) == "409 unknown_layer"
    expect refusal_of(bob.propose([419], [finding, finding])) == "409 repeated_finding"

    class.close()
    expect refusal_of(bob.propose([419], replaces: 1)) == "409 season_closed"
    expect summary(class.instructor.get("{ann.path}/proposal")) == "2 [964]"
  })
}

test "revisions and authors outlast a restart, and a repeat shows the revision that it first got" {
  with_server(() => {
    (_, ann, bob) = two_teammates()
    for _ in 0..2 { expect ann.propose([964]).status() == 200 }
    keyed = bob.with_key(1)
    expect summary(keyed.propose([419], replaces: 2)) == "3 [419]"

    kill()
    start([])
    expect refusal_of(ann.propose([964])) == changed
    expect summary(ann.propose([964], replaces: 3)) == "4 [964]"
    repeat = keyed.propose([419], replaces: 2)
    expect repeat.status() == 200 and summary(repeat) == "3 [419]"
    expect summary(bob.get("/proposal")) == "4 [964]"
  })
}

test "whatever fails, a proposal that's retried under its key gets just one revision" {
  with_server(() => {
    (_, ann, bob) = two_teammates()
    expect ann.propose([964]).status() == 200
    keyed = bob.with_key(1)
    reply = simulate(() => keyed.propose([419], replaces: 1))
    if reply.end is :status(200) { expect summary(ann.get("/proposal")) == "2 [419]" }
    expect summary(keyed.propose([419], replaces: 1)) == "2 [419]"
    expect summary(ann.get("/proposal")) == "2 [419]"
  })
}

test "of two teammates who propose at once, one is kept and the other is told" {
  with_server(() => {
    (_, ann, bob) = two_teammates()
    (team, current) = ([ann, bob], each(0, 4))
    for _ in 0..current { expect ann.propose([964]).status() == 200 }
    replaces = if current == 0 { none } else { some(current) }
    replies = simulate(only: [], () => {
      tasks.map_index(2, i => team[i].propose([419], replaces: replaces))
    })

    expect replies.sorted_by(reply => reply.status()) is [kept, refused]
      and kept.int_at("revision") == current + 1
      and ann.get("/proposal").body == kept.body
      and refusal_of(refused) == changed
  })
}

type Teammate = Int where 0 <= it < 3
type Offset = Int where -1 <= it <= 1

// `names` is how far its `replaces` is from the team's current revision.
data Attempt { by: Teammate, names: Offset? }

test "however teammates take turns, only its author or one who names it replaces a proposal" (
  attempts: [Attempt; 20],
) {
  with_server(() => {
    (class, ann, bob) = two_teammates()
    team = [ann, bob, class.enroll("cy", ann.path)]
    var accepted = List<(Player, Int?, Reply)>()
    for key, attempt in attempts {
      player = team[attempt.by].with_key(key)
      replaces = attempt.names.map(offset => max(accepted.size + offset, 1))
      before = player.get("/proposal")
      loses_no_others = before.status() == 404 or before.contains("So says {player.client.name}.")

      reply = player.propose([964], replaces: replaces)
      if replaces == accepted.size or (replaces is none and loses_no_others) {
        expect reply.status() == 200 and ann.get("/proposal").body == reply.body
        accepted.push((player, replaces, reply))
      } else {
        expect ann.get("/proposal").body == before.body
        expect refusal_of(reply) == changed
      }
    }

    latest = ann.get("/proposal").body
    for i, (player, replaces, first) in reverse accepted {
      expect first.int_at("revision") == i + 1
      expect player.propose([964], replaces: replaces).body == first.body
      expect ann.get("/proposal").body == latest
    }
  })
}
