// Opening a season and running it.
import json { Json, QuotedInt }
import server/http { Created, Reply, Request, Response, SignedIn, Staff }
import server/verbs { Verbs }
import ../access
import ../game/formation { Plan }
import ../game/season { Name, Season, Terms }
import ../game/site { Cause, Event, Layer, Material }
import ../state { HiddenSite, database }
import ./refusals { or_conflict }

pub fn add_routes(edit router: http.Router<Text>) {
  router.write("POST /seasons", create)
  router.read("GET /seasons", list)
  router.read("GET /seasons/:id", show)
  router.write("PUT /seasons/:id/day", begin_day)
  router.write("POST /seasons/:id/close", close)
  router.read("GET /seasons/:id/history", show_history)
}

data SeasonView is Json {
  id: Text,
  name: Text,
  terms: Terms,
  day: Int,
  is_closed: Bool,
  your_team: Text?,
}

fn view(id: Str, season: Season, your_team: Text? = none) -> SeasonView {
  Season { name, terms, day, is_closed, .. } = season
  SeasonView { id, name, terms, day, is_closed, your_team }
}

// A seed is sent in quotes, since JavaScript would round it. It's read with or without them.
type QuotedSeed = QuotedInt where Int(it) >= 0, "must be 0 or more"

data NewSeason is Json {
  name: Name,
  terms: Terms = Terms {},
  site: Plan = Plan {},
  seed: QuotedSeed?,
}

fn create(caller: Staff<Text>, request: Request, new: NewSeason) -> Response {
  seed = if new.seed is some(given) { Int(given) } else { Random.below(Int.max_value()) }
  hidden = HiddenSite { plan: new.site, seed, site: formation.build(new.site, seed) }
  database.write(request, caller, (state, tx) => {
    id = tx.new_id()
    season = Season { instructor: tx.user_id, name: new.name, terms: new.terms }
    state.seasons.insert(id, season)
    state.bury_site(id, hidden)
    Created(view(id, season)).respond()
  })
}

data SeasonList is Json { seasons: List<SeasonView> }

fn list(caller: SignedIn<Text>, request: Request) -> SeasonList {
  database.read(request, state => {
    seasons = access.own_seasons(state, caller)
      .map(((id, season)) => { view(id, season, access.own_team(state, caller, id)) })

    SeasonList { seasons }
  })
}

fn show(caller: SignedIn<Text>, request: Request, id: Str) -> SeasonView {
  database.read(request, state => {
    view(id, access.season_to_view(state, caller, id), access.own_team(state, caller, id))
  })
}

data NewDay is Json { day: Int }

fn begin_day(caller: SignedIn<Text>, request: Request, id: Str, new: NewDay) -> Response {
  database.write(request, caller, (state, _) => {
    var season = access.season_to_run(state, caller, id)
    or_conflict(() => season.begin_day(new.day))
    state.seasons.put(id, season)
    http.json_of(200, view(id, season))
  })
}

fn close(caller: SignedIn<Text>, request: Request, id: Str) -> Response {
  database.write(request, caller, (state, _) => {
    season = Season { ..access.season_to_run(state, caller, id), is_closed: true }
    state.seasons.put(id, season)
    http.json_of(200, view(id, season))
  })
}

data EventView { layer: Layer, cause: Cause, material: Material, age: Int, inherited_years: Int }
data HistoryView is Json { site: Plan, seed: QuotedInt, oldest_first: List<EventView> }

fn show_history(caller: SignedIn<Text>, request: Request, id: Str) -> HistoryView {
  database.read(request, state => {
    hidden = access.site_to_reveal(state, caller, id)
    oldest_first = hidden.site.history().map((Event { layer, material, age, inherited_years }) => {
      EventView { layer, cause: material.cause, material, age, inherited_years }
    })

    HistoryView { site: hidden.plan, seed: QuotedInt(hidden.seed), oldest_first }
  })
}
