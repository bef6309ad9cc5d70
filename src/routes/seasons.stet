// Opening a season and running it.
import json { Json }
import server/http { Created, Reply, Request, Response, Staff }
import server/verbs { Verbs }
import ../game/season { Name, Season, Terms }
import ../state { database }

pub fn add_routes(edit router: http.Router<Text>) { router.write("POST /seasons", create) }

data SeasonView is Json { id: Text, name: Text, terms: Terms }

fn view(id: Str, season: Season) -> SeasonView {
  SeasonView { id, name: season.name, terms: season.terms }
}

data NewSeason is Json { name: Name, terms: Terms = Terms {} }

fn create(caller: Staff<Text>, request: Request, new: NewSeason) -> Response {
  database.write(request, caller, (state, tx) => {
    id = tx.new_id()
    season = Season { instructor: tx.user_id, name: new.name, terms: new.terms }
    state.seasons.insert(id, season)
    Created(view(id, season)).respond()
  })
}
