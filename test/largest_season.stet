// Plays the largest season that the limits allow on the built server. One team digs the whole site
// to bedrock and spends every date, and its work has to outlast a kill.
import exec
import json { Json }
import settings
import web

data Session is Json { token: Text }
data Created is Json { id: Text }
data Soil { layer: Int, material: Text, thickness_cm: Int }
data Trench is Json { surface: Map<Text, Soil?> }
data Dug is Json { uncovered: Soil?, digs_left: Int }
data Tubes is Json { dates_left: Int }
data Entry { layer: Int }
data History is Json { oldest_first: List<Entry> }
data Contradiction { layers: List<Int> }
data Chronology is Json { layers: List<Entry>, contradictions: List<Contradiction> }
data Pairs { right: Int, wrong: Int, missed: Int }
data Tally { shown: Int, misled: Int, lucky: Int, wrong: Int }
data Score is Json { points: Int, comment: Text }
data Assessment is Json { score: Score, pairs: Pairs, tally: Tally }
data Team { tally: Tally }
data Teams is Json { teams: List<Team> }

data Finding is Json {
  older: Int? = none,
  younger: Int? = none,
  layer: Int? = none,
  youngest: Int? = none,
  oldest: Int? = none,
  samples: List<Int>,
}

const largest_season = """
  \{"name": "Largest", "seed": 1, "site": \{"columns": 10, "rows": 10, "events": 40},
   "terms": \{"field_days": 100, "digs_per_day": 50, "tubes": 100, "dates": 100, "lab_days": 1}}
  """

const most_dates = 100
const most_findings = 100
const longest_argument = 20_000
const longest_comment = 20_000
const password = "a long password"

// Starts the server, and waits until it says that it's ready.
fn start() -> exec.Child {
  program = settings.program("PROGRAM") else panic("PROGRAM isn't set")
  options = exec.Start {
    output: :pipe,
    env: [
      exec.Variable { name: "ADMIN_NAME", value: "lab" },
      exec.Variable { name: "ADMIN_PASSWORD", value: password },
    ],
    overrides: exec.any_environment(),
  }

  :started(server) = exec.start(program, options) else panic("the server didn't start")
  if Exec.stream(server, :output)?.next() is none { panic("the server didn't start") }
  server
}

fn sign_in(path: Url, name: Str) -> web.Client {
  url = settings.url("URL") else panic("URL isn't set")
  var client = web.Client { site: web.site(url) }
  login = json.object().put("name", name).put("password", password).finish()
  client.auth = web.bearer_from_secret(client.post_json<Session>(path, login).token, url)
  client
}

fn put(client: web.Client, path: Url, body: json.Whole) {
  _ = client.request(path, web.Request { method: "PUT", body: :json(body) })
}

// Sends the newest tube, withdraws it and sends it again.
fn send_twice(student: web.Client, team: Str, number: Int) {
  path: Url = "/teams/{team}/samples/{number}/send"
  _ = student.post(path, :empty)
  _ = student.request(path, web.Request { method: "DELETE" })
  dates_left = student.get_json<Tubes>("/teams/{team}/samples").dates_left
  if dates_left != most_dates - (number - 1) { panic("a withdrawn tube's date didn't come back") }
  _ = student.post(path, :empty)
}

fn dig_everything(instructor: web.Client, season: Str, student: web.Client, team: Str) {
  var day = 1, sample_count = 0
  for square, top in student.get_json<Trench>("/teams/{team}/trench").surface {
    var surface = copy top
    while surface is some(soil) {
      target = json.object().put("square", square).put("layer", soil.layer).finish()
      if sample_count < most_dates and soil.material != "clay" and soil.thickness_cm > 5 {
        sample_count += 1
        _ = student.post("/teams/{team}/samples", :json(target))
        send_twice(student, team, sample_count)
      }

      dug = student.post_json<Dug>("/teams/{team}/digs", target)
      surface = dug.uncovered
      if dug.digs_left == 0 {
        day += 1
        put(instructor, "/seasons/{season}/day", json.object().put("day", day).finish())
      }
    }
  }
}

// As many findings as are allowed, and as long: a false age for each layer, and then true orders.
fn longest_findings(truth: [Int]) -> List<Finding> {
  samples = List.filled_by(10, i => most_dates - i)
  var findings = truth.map(layer => Finding { layer, youngest: 100_000, oldest: 100_000, samples })
  for i, older in truth {
    findings += truth[i + 1..].map(younger => Finding { older, younger, samples })
  }

  findings.first_items(most_findings)
}

fn main() {
  var server = start()
  (lab, ann) = (sign_in("/login", "lab"), sign_in("/join", "ann"))
  season = lab.post_json<Created>("/seasons", largest_season).id
  team = lab.post_json<Created>("/seasons/{season}/teams", `{"name": "Moles"}`).id
  _ = lab.request("/teams/{team}/members/ann", web.Request { method: "PUT" })
  dig_everything(lab, season, ann, team)

  truth = lab.get_json<History>("/seasons/{season}/history").oldest_first.map(entry => entry.layer)
  argument = "\u{1}".repeat(longest_argument)  // JSON needs six bytes for each of these.
  proposal = json.object()
    .put("oldest_first", truth)
    .put("argument", argument)
    .put("findings", longest_findings(truth))
  put(ann, "/teams/{team}/proposal", (copy proposal).finish())
  put(ann, "/teams/{team}/proposal", proposal.put("replaces", 1).finish())

  chronology = ann.get_json<Chronology>("/teams/{team}/chronology")
  if chronology.layers.size != truth.size { panic("a layer wasn't found") }
  if chronology.contradictions.is_empty() { panic("mixed sand caused no contradiction") }

  _ = exec.stop(server, :kill, 0s)
  server = start()
  if ann.get_json<Chronology>("/teams/{team}/chronology") != chronology { panic("work was lost") }

  _ = lab.post("/seasons/{season}/close", :empty)
  comment = "\u{1}".repeat(longest_comment)
  put(lab, "/teams/{team}/score", json.encode(Score { points: 99, comment }))
  put(lab, "/teams/{team}/score", `{"points": 100}`)

  perfect = Pairs { right: truth.size * (truth.size - 1) / 2, wrong: 0, missed: 0 }
  Assessment { score, pairs, tally } = ann.get_json<Assessment>("/teams/{team}/assessment")
  if score.points != 100 or score.comment != comment { panic("the score wasn't kept") }
  if pairs != perfect { panic("the true order wasn't marked as right") }
  if tally.wrong != truth.size or tally.shown + tally.lucky != most_findings - truth.size {
    panic("a finding got the wrong verdict")
  }

  if lab.get_json<Teams>("/seasons/{season}/teams").teams[0].tally != tally {
    panic("the instructor's list has another tally")
  }

  if exec.stop(server, :term, 10s) is not :exited(0) { panic("the server didn't stop cleanly") }
}
