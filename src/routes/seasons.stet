// Opening a season and running it.
import json { Json }
import server/http { Created, Reply, Request, Response, SignedIn, Staff }
import server/verbs { Verbs }
import ../access
import ../game/season { Name, Season, Terms }
import ../state { State, database }

pub fn add_routes(edit router: http.Router<Text>) {
  router.write("POST /seasons", create)
  router.read("GET /seasons", list)
  router.read("GET /seasons/:id", show)
}

data SeasonView is Json { id: Text, name: Text, terms: Terms, your_team: Text? }

fn view(id: Str, season: Season, your_team: Text? = none) -> SeasonView {
  SeasonView { id, name: season.name, terms: season.terms, your_team }
}

data NewSeason is Json { name: Name, terms: Terms = Terms {} }

fn create(caller: Staff<Text>, request: Request, new: NewSeason) -> Response {
  database.write(request, caller, (state, tx) => {
    id = tx.new_id()
    season = Season { instructor: tx.user_id, name: new.name, terms: new.terms }
    state.seasons.insert(id, season)
    Created(view(id, season)).respond()
  })
}

data SeasonList is Json { seasons: List<SeasonView> }

fn list(caller: SignedIn<Text>, request: Request) -> SeasonList {
  database.read(request, state => {
    seasons = access.own_seasons(state, caller)
      .map(((id, season)) => { view(id, season, access.own_team(state, caller, id)) })

    SeasonList { seasons }
  })
}

fn show(caller: SignedIn<Text>, request: Request, id: Str) -> SeasonView {
  database.read(request, state => {
    view(id, access.season_to_view(state, caller, id), access.own_team(state, caller, id))
  })
}
