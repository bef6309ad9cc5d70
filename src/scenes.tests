// Helpers for the tests that run the real server on a simulated network, disk and clock.
import json { Json }
import server/scenarios { Reply, TestClient, anonymous, as_user }
import ./game/season { Terms }
import ./main

pub fn with_server(scene: fn()) {
  scenarios.run(main.main, settings: ["ADMIN_NAME=lab", "ADMIN_PASSWORD=lab password"], scene)
}

fn enter(path: Str, name: Str) -> TestClient {
  as_user(name).with_login(anonymous().post(path, "name={name}&password={name}+password", :form))
}

pub fn sign_up(name: Str) -> TestClient { enter("/join", name) }

pub fn log_in(name: Str) -> TestClient { enter("/login", name) }

pub fn admin() -> TestClient { log_in("lab") }

pub fn appoint(name: Str) -> TestClient {
  instructor = sign_up(name)
  expect admin().put("/accounts/{name}/role", `{"role":"instructor"}`).status() == 204
  instructor
}

// A season, and the path of its routes.
pub data Class { instructor: TestClient, path: Text }

pub fn open_season(take instructor: TestClient, body: Str = `{"name":"Spring"}`) -> Class {
  path = "/seasons/{instructor.post("/seasons", body).text_at("id")}"
  Class { instructor, path }
}

data NewSeason is Json { name: Text, seed: Int, terms: Terms? }

// Opens a season on a site that the tests know. From the top down, its square E1 has:
//
//     964  flood sand   6 cm  1,367 years old
//     198  flood sand  24 cm  1,733 years old, but it seems 1,323 years older
//     703  flood sand   6 cm  1,824 years old
//     460  flood sand   7 cm  2,296 years old, but it seems 1,855 years older
//     543  clay         7 cm  2,910 years old
//
// A1 begins with 24 cm of the flood sand 419, which is 911 years old and lies on 964.
pub fn known_season(take instructor: TestClient, terms: Terms? = none) -> Class {
  open_season(instructor, json.encode(NewSeason { name: "Spring", seed: 2, terms }))
}

pub fn Class.pass_days(self, count: Int) {
  for _ in 0..count {
    tomorrow = json.object().put("day", @instructor.get(@path).int_at("day") + 1).finish()
    expect @instructor.put("{@path}/day", tomorrow).status() == 200
  }
}

pub fn Class.close(self) { expect @instructor.post("{@path}/close", "").status() == 200 }

// A student, and the path of their team's routes.
pub data Player { client: TestClient, path: Text }

// Returns the path of the new team's routes.
pub fn Class.add_team(self, name: Str) -> Text {
  team = @instructor.post("{@path}/teams", json.object().put("name", name).finish())
  "/teams/{team.text_at("id")}"
}

// Signs a student up, and puts them on a new team.
pub fn Class.add_player(self, name: Str) -> Player { @enroll(name, @add_team("{name}'s team")) }

pub fn Class.enroll(self, name: Str, team_path: Str) -> Player {
  @put_on_team(sign_up(name), team_path)
}

pub fn Class.put_on_team(self, take client: TestClient, team_path: Str) -> Player {
  expect @instructor.put("{team_path}/members/{client.name}", "").status() == 204
  Player { client, path: team_path }
}

// The same player, who sends this idempotency key with every request.
pub fn Player.with_key(self, key: Int) -> Player {
  Player { ..self, client: @client.with_header("idempotency-key", "key-{key}") }
}

pub fn Player.get(self, route: Str) -> Reply { @client.get("{@path}{route}") }

pub fn Player.post(self, route: Str, body: Str = "") -> Reply {
  @client.post("{@path}{route}", body)
}

pub fn Player.put(self, route: Str, body: Str = "") -> Reply { @client.put("{@path}{route}", body) }

pub fn target(square: Str, layer: Int) -> Text {
  json.object().put("square", square).put("layer", layer).finish()
}

pub fn Player.dig(self, square: Str, layer: Int) -> Reply { @post("/digs", target(square, layer)) }

pub fn Player.sample(self, square: Str, layer: Int) -> Reply {
  @post("/samples", target(square, layer))
}

// Takes a sample and sends it at once.
pub fn Player.date(self, square: Str, layer: Int) {
  expect @post("/samples/{@sample(square, layer).int_at("number")}/send").status() == 200
}

pub fn Player.withdraw(self, number: Int) -> Reply {
  @client.delete("{@path}/samples/{number}/send")
}

pub fn Player.set_aside(self, number: Int) {
  reply = @put("/samples/{number}/set-aside")
  expect reply.status() == 200 and reply.json_at("is_set_aside") == "true"
}

pub fn Player.restore(self, number: Int) {
  reply = @client.delete("{@path}/samples/{number}/set-aside")
  expect reply.status() == 200 and reply.json_at("is_set_aside") == "false"
}

// Each finding is given as JSON. A field that isn't given is left out of the request.
pub fn Player.propose(
  self,
  take oldest_first: List<Int>,
  findings: [Str] = [],
  replaces: Int? = none,
) -> Reply {
  var body =
    json.object().put("oldest_first", oldest_first).put("argument", "So says {@client.name}.")
  if not findings.is_empty() {
    body = body.put("findings", json.parse("[{findings.join(",")}]").root().tree())
  }

  if replaces is some(revision) { body = body.put("replaces", revision) }
  @put("/proposal", body.finish())
}

// A reply's status and error code, such as "409 season_closed".
pub fn refusal_of(reply: Reply) -> Text { "{reply.status()} {reply.text_at("error")}" }
