// A team's dates, combined with the layering that it has uncovered.
import json { Json }
import server/http { Request, SignedIn }
import server/verbs { Verbs }
import ../access
import ../game/chronology { Bound, Estimate, chronology_on }
import ../game/evidence { Contradiction }
import ../game/layering { Contact }
import ../game/site { Cause, Layer, Material }
import ../state { database }
import ../game/trench { Trench }
import ../game/season { Season }

pub fn add_routes(edit router: http.Router<Text>) { router.read("GET /teams/:id/chronology", show) }

data BoundView { years: Int, sample: Int, through: List<Layer> }

fn bound_view(bound: Bound) -> BoundView {
  BoundView { years: bound.years, sample: bound.date.sample, through: bound.layers }
}

data LayerView {
  layer: Layer,
  cause: Cause,
  material: Material,
  youngest: BoundView?,
  oldest: BoundView?,
}

LayerView is Json { writes_null = true }

pub data ChronologyView is Json {
  layers: List<LayerView>,
  contacts: List<Contact>,
  contradictions: List<Contradiction>,
}

pub fn view(trench: Trench, season: Season) -> ChronologyView {
  found = chronology_on(season.day, trench)
  materials = trench.layers()
  layers = found.estimates.map((Estimate { layer, youngest, oldest }) => {
    material = materials[layer]
    LayerView {
      layer,
      cause: material.cause,
      material,
      youngest: youngest.map(bound_view),
      oldest: oldest.map(bound_view),
    }
  })

  ChronologyView { layers, contacts: trench.contacts(), contradictions: found.contradictions }
}

fn show(caller: SignedIn<Text>, request: Request, id: Str) -> ChronologyView {
  database.read(request, state => {
    season = state.season_of(access.team_to_view(state, caller, id))
    view(state.trench_of(id), season)
  })
}
