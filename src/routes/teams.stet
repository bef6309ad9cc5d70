// A season's teams, and who is on them.
import error
import json { Json }
import server/http { Created, Reply, Request, Response, SignedIn }
import server/verbs { Verbs }
import ../access
import ../game/finding_verdict { Tally }
import ../game/season { Name }
import ../game/trench { Trench }
import ../state { Place, Team, database }
import ./scores

pub fn add_routes(edit router: http.Router<Text>) {
  router.write("POST /seasons/:id/teams", create)
  router.read("GET /seasons/:id/teams", list)
  router.read("GET /teams/:id", show)
  router.write("PUT /teams/:id/members/:name", add_member)
  router.write("DELETE /teams/:id/members/:name", remove_member)
}

data NewTeam is Json { name: Name }

data TeamSummary is Json {
  id: Text,
  name: Text,
  has_proposal: Bool = false,
  points: Int? = none,
  tally: Tally? = none,
}

fn create(caller: SignedIn<Text>, request: Request, id: Str, new: NewTeam) -> Response {
  database.write(request, caller, (state, tx) => {
    _ = access.season_to_run(state, caller, id)
    team_id = tx.new_id()
    state.teams.insert(team_id, Team { season: id, name: new.name })
    state.trenches.insert(team_id, Trench(state.hidden_site(id).site))
    Created(TeamSummary { id: team_id, name: new.name }).respond()
  })
}

data TeamList is Json { teams: List<TeamSummary> }

fn list(caller: SignedIn<Text>, request: Request, id: Str) -> TeamList {
  database.read(request, state => {
    _ = access.season_to_run(state, caller, id)
    tallies = scores.tallies(state, caller, id)
    teams = state.teams.all_with_key(it => it.season, id).to_list().map(((team_id, team)) => {
      TeamSummary {
        id: team_id,
        name: team.name,
        has_proposal: state.proposals.has(team_id),
        points: state.scores.get(team_id)?.points,
        tally: tallies[team_id],
      }
    })

    TeamList { teams }
  })
}

data TeamView is Json { id: Text, name: Text, season: Text, members: List<Text> }

fn show(caller: SignedIn<Text>, id: Str) -> TeamView {
  (state, accounts) = (database.state(), database.members())
  team = access.team_to_view(state, caller, id)
  members = state.places.all_with_key(it => it.team, id).keys().map(((student, _)) => {
    (accounts.get(student) else panic("an account is never removed")).name
  })

  TeamView { id, name: team.name, season: team.season, members: members.sorted() }
}

fn add_member(caller: SignedIn<Text>, request: Request, id: Str, name: Str) -> Response {
  database.write(request, caller, (state, tx) => {
    team = access.team_to_run(state, caller, id)
    student = access.account_named(tx.members, name)
    if student.id == tx.user_id {
      fail error.conflict("You know the answer, so you can't play.", code: "is_instructor")
    }

    key = (student.id, team.season)
    if state.places.get(key) is some(place) and place.team != id {
      fail error.conflict("That student is on another team.", code: "on_another_team")
    }

    state.places.put(key, Place { team: id })
    http.empty(204)
  })
}

fn remove_member(caller: SignedIn<Text>, request: Request, id: Str, name: Str) -> Response {
  database.write(request, caller, (state, tx) => {
    team = access.team_to_run(state, caller, id)
    student = access.account_named(tx.members, name)
    key = (student.id, team.season)
    if state.places.get(key)?.team != id { fail error.not_found() }
    state.places.remove(key)
    tx.withhold_stored_responses(student.id)
    http.empty(204)
  })
}
