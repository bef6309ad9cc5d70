// Taking samples, and sending them to the laboratory.
import json { Json }
import server/http { Created, Reply, Request, Response, SignedIn }
import server/verbs { Verbs }
import ../access
import ../game/sample { AgeRange, Grains, Report, TubeState }
import ../game/season { Season }
import ../game/site { Layer, Material, Site }
import ../game/square { Square }
import ../game/trench { Trench }
import ../state { database }
import ./trenches { Target, make_move }

pub fn add_routes(edit router: http.Router<Text>) {
  router.write("POST /teams/:id/samples", take_sample)
  router.read("GET /teams/:id/samples", list)
  router.write("POST /teams/:id/samples/:number/open", open)
  router.write("POST /teams/:id/samples/:number/send", send)
  router.write("DELETE /teams/:id/samples/:number/send", withdraw)
  router.write("PUT /teams/:id/samples/:number/set-aside", set_aside)
  router.write("DELETE /teams/:id/samples/:number/set-aside", restore)
}

// A tube that light reached in the ground looks like any other, until the laboratory reports on it.
type Status = sealed | opened | at_lab | dated | exposed_to_light

fn status_of(tube: TubeState, report: Report?) -> Status {
  match (tube, report) {
    (:sealed, _) => :sealed
    (:opened, _) => :opened
    (:sent, none) => :at_lab
    (:sent, some(:dated(_))) => :dated
    (:sent, some(:exposed_to_light)) => :exposed_to_light
  }
}

data SampleView is Json {
  number: Int,
  square: Square,
  layer: Layer,
  material: Material,
  taken_on: Int,
  status: Status,
  grains: Grains?,
  due_on: Int?,
  age: AgeRange?,
  is_set_aside: Bool,
}

fn view(trench: Trench, season: Season, number: Int) -> SampleView {
  claim if result.age is not none {
    not trench.samples[number - 1].has_seen_light
      and trench.samples[number - 1].due_on is some(due)
      and due <= season.day
  }

  sample = trench.samples[number - 1]
  report = sample.report(season.day)
  SampleView {
    number,
    square: sample.square,
    layer: sample.layer(),
    material: sample.material(),
    taken_on: sample.taken_on,
    status: status_of(sample.state(), report),
    grains: sample.grains,
    due_on: sample.due_on,
    age: if report is some(:dated(range)) { range } else { none },
    is_set_aside: sample.is_set_aside,
  }
}

pub data SampleList is Json { tubes_left: Int, dates_left: Int, samples: List<SampleView> }

pub fn list_view(trench: Trench, season: Season) -> SampleList {
  SampleList {
    tubes_left: trench.tubes_left(season),
    dates_left: trench.dates_left(season),
    samples: List.filled_by(trench.samples.size, i => view(trench, season, i + 1)),
  }
}

fn list(caller: SignedIn<Text>, request: Request, id: Str) -> SampleList {
  database.read(request, state => {
    season = state.season_of(access.team_to_view(state, caller, id))
    list_view(state.trench_of(id), season)
  })
}

fn take_sample(caller: SignedIn<Text>, request: Request, id: Str, target: Target) -> Response {
  make_move(
    caller,
    request,
    id,
    (trench, season, site) => play_take(edit trench, season, site, target),
  )
}

pub fn play_take(edit trench: Trench, season: Season, site: Site, target: Target) -> Response {
  number = trench.take_sample(season, site, target.square, target.layer)
  Created(view(trench, season, number)).respond()
}

fn open(caller: SignedIn<Text>, request: Request, id: Str, number: Int) -> Response {
  make_move(caller, request, id, (trench, season, _) => play_open(edit trench, season, number))
}

pub fn play_open(edit trench: Trench, season: Season, number: Int) -> Response {
  trench.open_sample(season, number)
  http.json_of(200, view(trench, season, number))
}

fn send(caller: SignedIn<Text>, request: Request, id: Str, number: Int) -> Response {
  make_move(caller, request, id, (trench, season, _) => play_send(edit trench, season, number))
}

pub fn play_send(edit trench: Trench, season: Season, number: Int) -> Response {
  trench.send_sample(season, number)
  http.json_of(200, view(trench, season, number))
}

fn withdraw(caller: SignedIn<Text>, request: Request, id: Str, number: Int) -> Response {
  make_move(caller, request, id, (trench, season, _) => play_withdraw(edit trench, season, number))
}

pub fn play_withdraw(edit trench: Trench, season: Season, number: Int) -> Response {
  trench.withdraw_sample(season, number)
  http.json_of(200, view(trench, season, number))
}

fn set_aside(caller: SignedIn<Text>, request: Request, id: Str, number: Int) -> Response {
  make_move(caller, request, id, (trench, season, _) => {
    play_set_aside(edit trench, season, number, is_set_aside: true)
  })
}

fn restore(caller: SignedIn<Text>, request: Request, id: Str, number: Int) -> Response {
  make_move(caller, request, id, (trench, season, _) => {
    play_set_aside(edit trench, season, number, is_set_aside: false)
  })
}

pub fn play_set_aside(
  edit trench: Trench,
  season: Season,
  number: Int,
  is_set_aside: Bool,
) -> Response {
  trench.set_aside(season, number, is_set_aside)
  http.json_of(200, view(trench, season, number))
}
