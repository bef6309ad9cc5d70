// Looking at a team's trench, and digging it.
import json { Json }
import server/http { Created, Reply, Request, Response, SignedIn }
import server/verbs { Verbs }
import ../access
import ../game/refusal { Refusal }
import ../game/season { Season }
import ../game/site { Cause, Layer, Material, Site }
import ../game/square { Square }
import ../game/trench { Dig, Face, Trench }
import ../state { database }
import ./refusals { or_conflict }

pub fn add_routes(edit router: http.Router<Text>) {
  router.read("GET /teams/:id/trench", show)
  router.write("POST /teams/:id/digs", dig)
}

// Makes one of a team's moves, and saves its trench. A move on a tube has its number in the path,
// so a missing tube gets 404.
pub fn make_move(
  caller: SignedIn<Text>,
  request: Request,
  team_id: Str,
  move: pure fn(edit Trench, Season, Site) -> Response fails Refusal,
) -> Response {
  database.write(request, caller, (state, _) => {
    team = access.team_to_play(state, caller, team_id)
    var trench = state.trench_of(team_id)
    site = state.hidden_site(team.season).site
    response = or_conflict(not_found: :no_such_sample, () => {
      move(edit trench, state.season_of(team), site)
    })

    state.trenches.put(team_id, trench)
    response
  })
}

data SoilView {
  layer: Layer,
  cause: Cause,
  material: Material,
  thickness_cm: Int,
  uncovered_on: Int,
}

fn soil_view(face: Face) -> SoilView {
  Face { layer, material, thickness_cm, uncovered_on, .. } = face
  SoilView { layer, cause: material.cause, material, thickness_cm, uncovered_on }
}

// In these replies, null stands for bedrock.
data DigView { day: Int, square: Square, removed: SoilView, beneath: Layer? }
DigView is Json { writes_null = true }

pub data TrenchView is Json {
  day: Int,
  digs_left: Int,
  surface: Map<Square, SoilView?>,
  digs: List<DigView>,
}

pub fn view(trench: Trench, season: Season) -> TrenchView {
  surface = trench.surface.map((square, top) => (square, top.face().map(soil_view)))
  digs = trench.digs.map((Dig { day, square, removed, beneath }) => {
    DigView { day, square, removed: soil_view(removed), beneath }
  })

  TrenchView {
    day: season.day,
    digs_left: trench.digs_left(season),
    surface: Map.of_pairs(surface),
    digs,
  }
}

fn show(caller: SignedIn<Text>, request: Request, id: Str) -> TrenchView {
  database.read(request, state => {
    season = state.season_of(access.team_to_view(state, caller, id))
    view(state.trench_of(id), season)
  })
}

pub data Target is Json { square: Square, layer: Layer }

data DigResult { uncovered: SoilView?, digs_left: Int }
DigResult is Json { writes_null = true }

fn dig(caller: SignedIn<Text>, request: Request, id: Str, target: Target) -> Response {
  make_move(
    caller,
    request,
    id,
    (trench, season, site) => play_dig(edit trench, season, site, target),
  )
}

pub fn play_dig(edit trench: Trench, season: Season, site: Site, target: Target) -> Response {
  trench.dig(season, site, target.square, target.layer)
  uncovered = trench.surface[target.square].face().map(soil_view)
  Created(DigResult { uncovered, digs_left: trench.digs_left(season) }).respond()
}
