// The instructor's score for a team's history, and how its work compares with the truth.
import error
import json { Json }
import server/http { Request, Response, SignedIn }
import server/verbs { Verbs }
import ../access
import ../game/scoring { Comment, Pairs, Points, Score, Verdict }
import ../game/site { Event, Layer }
import ../game/trench { Trench }
import ../state { database }

pub fn add_routes(edit router: http.Router<Text>) {
  router.write("PUT /teams/:id/score", give_score)
  router.read("GET /teams/:id/assessment", show_assessment)
}

data NewScore is Json { points: Points, comment: Comment = "" }

// Until the season is closed, a team could still change what was scored.
fn give_score(caller: SignedIn<Text>, request: Request, id: Str, new: NewScore) -> Response {
  database.write(request, caller, (state, _) => {
    if not state.season_of(access.team_to_run(state, caller, id)).is_closed {
      fail error.conflict("Close the season first.", code: "season_open")
    }

    if not state.proposals.has(id) {
      fail error.conflict("That team proposed no history.", code: "no_proposal")
    }

    state.scores.put(id, Score { points: new.points, comment: new.comment })
    http.empty(204)
  })
}

data SampleLesson { number: Int, layer: Layer, true_age: Int, was_sent: Bool, verdict: Verdict }

fn sample_lessons(trench: Trench, history: [Event]) -> List<SampleLesson> {
  events = Map.of(history, event => (event.layer, event))
  List.filled_by(trench.samples.size, i => {
    sample = trench.samples[i]
    event = events[sample.layer()]
    SampleLesson {
      number: i + 1,
      layer: event.layer,
      true_age: event.age,
      was_sent: sample.due_on is not none,
      verdict: scoring.judge(sample, event),
    }
  })
}

data ScoreView { points: Int, comment: Text }

data Assessment { score: ScoreView?, pairs: Pairs?, samples: List<SampleLesson> }
Assessment is Json { writes_null = true }

fn show_assessment(caller: SignedIn<Text>, request: Request, id: Str) -> Assessment {
  database.read(request, state => {
    team = access.team_to_view(state, caller, id)
    history = access.site_to_reveal(state, caller, team.season).site.history()
    truth = history.map(event => event.layer)
    Assessment {
      score: state.scores.get(id).map(it => ScoreView { points: it.points, comment: it.comment }),
      pairs: state.proposals.get(id).map(it => scoring.compare_orders(it.oldest_first, truth)),
      samples: sample_lessons(state.trench_of(id), history),
    }
  })
}
