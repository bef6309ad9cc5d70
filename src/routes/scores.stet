// The instructor's score for a team's history, and how its work compares with the truth.
import error
import format { Flat }
import json { Json }
import server/http { Request, Response, SignedIn }
import server/verbs { Verbs }
import ../access
import ../game/finding_verdict { AssessedFinding, FindingVerdict, Tally, assess_findings }
import ../game/scoring { Comment, Pairs, Points, Score }
import ../game/site { Event, Layer, by_layer }
import ../game/trench { Trench }
import ../game/tube_verdict { TubeVerdict, assess_tube }
import ../state { State, database }
import ./findings { FindingView }

pub fn add_routes(edit router: http.Router<Text>) {
  router.write("PUT /teams/:id/score", give_score)
  router.read("GET /teams/:id/assessment", show_assessment)
}

data NewScore { points: Points, comment: Comment? = none }
NewScore is Json { null_is_none = false }

// Until the season is closed, a team could still change what was scored.
fn give_score(caller: SignedIn<Text>, request: Request, id: Str, new: NewScore) -> Response {
  database.write(request, caller, (state, _) => {
    if not state.season_of(access.team_to_run(state, caller, id)).is_closed {
      fail error.conflict("Close the season first.", code: "season_open")
    }

    comment = new.comment else state.scores.get(id)?.comment else ""
    state.scores.put(id, Score { points: new.points, comment })
    http.empty(204)
  })
}

data SampleLesson {
  number: Int,
  layer: Layer,
  true_age: Int,
  was_sent: Bool,
  verdict: TubeVerdict,
  findings_shown: Int,
}

fn sample_lessons(
  trench: Trench,
  events: Map<Layer, Event>,
  assessed: [AssessedFinding],
) -> List<SampleLesson> {
  List.filled_by(trench.samples.size, i => {
    sample = trench.samples[i]
    event = events[sample.layer()]
    SampleLesson {
      number: i + 1,
      layer: event.layer,
      true_age: event.age,
      was_sent: sample.state() is :sent,
      verdict: assess_tube(sample, event),
      findings_shown: finding_verdict.shown_by(i + 1, assessed),
    }
  })
}

data FindingLesson { judged: Flat<FindingView>, verdict: FindingVerdict, misled_by: List<Int> }

fn finding_lesson(assessed: AssessedFinding) -> FindingLesson {
  FindingLesson {
    judged: Flat(findings.view(assessed.finding, assessed.judgment)),
    verdict: assessed.verdict,
    misled_by: assessed.misled_by,
  }
}

data ScoreView { points: Int, comment: Text }

data Assessment {
  score: ScoreView?,
  pairs: Pairs?,
  samples: List<SampleLesson>,
  findings: List<FindingLesson>,
  tally: Tally,
}

Assessment is Json { writes_null = true }

fn show_assessment(caller: SignedIn<Text>, request: Request, id: Str) -> Assessment {
  database.read(request, state => {
    team = access.team_to_view(state, caller, id)
    history = access.site_to_reveal(state, caller, team.season).site.history()
    (truth, events) = (history.map(event => event.layer), by_layer(history))
    (proposal, trench) = (state.proposals.get(id), state.trench_of(id))
    assessed = assess_findings(proposal, state.season_of(team).day, trench, events)
    Assessment {
      score: state.scores.get(id).map(it => ScoreView { points: it.points, comment: it.comment }),
      pairs: proposal.map(it => scoring.compare_orders(it.oldest_first, truth)),
      samples: sample_lessons(trench, events, assessed),
      findings: assessed.map(finding_lesson),
      tally: finding_verdict.tally(assessed),
    }
  })
}

// Each team's tally, by its id. These give away the true history and rivals' work, so this checks
// the caller itself.
pub fn tallies(state: State, caller: SignedIn<Text>, season_id: Str) -> Map<Text, Tally> {
  day = access.season_to_run(state, caller, season_id).day
  events = by_layer(access.site_to_reveal(state, caller, season_id).site.history())
  Map.of(state.teams.all_with_key(it => it.season, season_id).keys(), id => {
    proposal = state.proposals.get(id) else return (id, Tally {})
    if proposal.findings.is_empty() { return (id, Tally {}) }  // A trench takes a while to load.
    (id, finding_verdict.tally(assess_findings(proposal, day, state.trench_of(id), events)))
  })
}
