// These tests break each rule in `State.rules` on purpose. The routes never do, so nothing else
// would notice if a rule were weakened or removed.
import ./game/fixtures { a1, new_flood, on_day, small_site }
import ./game/refusal { Refusal }
import ./game/season { Terms }

fn add_season(edit state: State, id: Str) {
  state.seasons.put(id, Season { instructor: "ida", name: "Spring", terms: Terms {} })
}

fn add_site(edit state: State, seed: Seed) {
  state.sites.put("spring", HiddenSite {
    plan: Plan {},
    seed,
    site: formation.build(Plan {}, seed),
  })
}

fn State.edit_spring(edit self, change: fn(edit Season)) {
  expect @seasons.update("spring", change)
}

fn add_team(edit state: State, id: Str) {
  state.teams.put(id, Team { season: "spring", name: "Trowels" })
  state.trenches.put(id, Trench(small_site))
}

fn add_to_red(edit state: State, student: Str) {
  state.places.put((student, "spring"), Place { team: "red" })
}

// Ida runs the season "spring", in which Ann is on the team "red".
fn spring() -> State {
  var state = State {}
  add_season(edit state, "spring")
  add_site(edit state, 1)
  add_team(edit state, "red")
  add_to_red(edit state, "ann")
  state
}

fn closed_spring() -> State {
  var state = spring()
  state.edit_spring(season => season.is_closed = true)
  state
}

fn State.allows(self, user_id: Str, make_edit: fn(edit State)) -> Bool {
  var after = copy self, tx = saved_state.fake_tx(user_id, Moment.epoch())
  make_edit(edit after)
  saved_state.run_rules(self, after, edit tx)
  tx.broken_rule is none
}

test "only its instructor changes a season" {
  expect spring().allows("ida", state => add_season(edit state, "fall"))
  expect not spring().allows("ann", state => add_season(edit state, "fall"))
  expect not spring().allows("ann", state => state.seasons.remove("spring"))
}

test "an instructor has at most 1,000 seasons" {
  expect spring().allows("ida", state => for i in 1..1_000 { add_season(edit state, "{i}") })
  expect not spring().allows("ida", state => for i in 0..1_000 { add_season(edit state, "{i}") })
}

test "only the instructor adds teams and says who is on them" {
  user = each("ida", "ann")
  expect spring().allows(user, state => add_team(edit state, "blue")) == (user == "ida")
  expect spring().allows(user, state => add_to_red(edit state, "bo")) == (user == "ida")
  expect not spring().allows(user, state => state.teams.remove("red"))
}

test "a season has at most 100 teams, of at most 100 students" {
  count = each(100, 101)
  fits = count == 100
  expect spring().allows("ida", state => for i in 1..count { add_team(edit state, "{i}") }) == fits
  expect spring().allows("ida", state => for i in 1..count { add_to_red(edit state, "{i}") })
    == fits
}

test "a season keeps its terms and its site, and never goes back or reopens" {
  expect spring().allows("ida", state => state.edit_spring(season => season.day = 2))
  expect not spring().allows("ann", state => state.edit_spring(season => season.day = 2))
  expect not spring().allows("ida", state => state.edit_spring(season => season.day = 0))
  expect not spring().allows("ida", state => state.edit_spring(season => season.terms.tubes = 1))
  expect not spring().allows("ida", state => add_site(edit state, 2))
  expect not closed_spring().allows("ida", state => add_season(edit state, "spring"))
}

fn State.edit_trench(edit self, move: fn(edit Trench) fails Refusal) {
  expect @trenches.update("red", move)
}

fn dig_a1(edit state: State) {
  state.edit_trench(trench => trench.dig(on_day(1), small_site, a1, new_flood.layer))
}

test "only its team changes a trench, while the season is open" {
  expect spring().allows("ann", dig_a1)
  expect not spring().allows(each("ida", "bo"), dig_a1)
  expect not closed_spring().allows("ann", dig_a1)
}

test "soil can't be put back" {
  var dug = spring()
  dig_a1(edit dug)
  expect not dug.allows("ann", state => state.trenches.put("red", Trench(small_site)))
  expect not dug.allows("ann", state => state.trenches.remove("red"))
}

test "a tube can't be put back, sealed again or called back once its result is in" {
  var sampled = spring()
  sampled.edit_trench(trench => {
    _ = trench.take_sample(on_day(1), small_site, a1, new_flood.layer)
  })

  expect not sampled.allows("ann", state => state.trenches.put("red", Trench(small_site)))

  var used = copy sampled
  is_opened = each(true, false)
  used.edit_trench(trench => {
    if is_opened { trench.open_sample(on_day(1), 1) } else { trench.send_sample(on_day(1), 1) }
  })

  expect sampled.allows("ann", state => state.trenches.put("red", used.trench_of("red")))
  if not is_opened { used.edit_spring(season => season.day = 4) }
  expect not used.allows("ann", state => state.trenches.put("red", sampled.trench_of("red")))
}

type Move = dig | sample | send

// Makes a move as a faulty route might, under a calendar and terms that needn't be the saved ones.
fn State.make(edit self, move: Move, season: Season) {
  @edit_trench(trench => {
    face = trench.surface[a1].face() else panic("these tests never reach bedrock")
    match move {
      :dig => trench.dig(season, small_site, a1, face.layer)
      :sample => _ = trench.take_sample(season, small_site, a1, face.layer)
      :send => trench.send_sample(season, 1 + trench.samples.count(it => it.due_on is not none))
    }
  })
}

fn spring_with_two_tubes(season: Season) -> State {
  var state = spring()
  for _ in 0..2 { state.make(:sample, on_day(1)) }
  state.seasons.put("spring", season)
  state
}

test "a team can use its last dig, tube or date, and no more" {
  move = each(Move.all)
  var state = spring_with_two_tubes(on_day(1, Terms { digs_per_day: 1, tubes: 3, dates: 1 }))
  expect state.allows("ann", after => after.make(move, on_day(1)))

  state.make(move, on_day(1))
  expect not state.allows("ann", after => after.make(move, on_day(1)))
}

test "a move can't be put on another day, nor a result come early or late" {
  (move, day) = (each(Move.all), each(4..=6))
  state = spring_with_two_tubes(on_day(5))
  expect state.allows("ann", after => after.make(move, on_day(day))) == (day == 5)
}

test "after the last field day, a team can send a tube but not dig or take one" {
  (move, day) = (each(Move.all), each(10, 11))
  (state, longer) = (spring_with_two_tubes(on_day(day)), on_day(day, Terms { field_days: 11 }))
  expect state.allows("ann", after => after.make(move, longer)) == (day == 10 or move is :send)
}

test "a tube can be withdrawn only before its day" {
  var state = spring_with_two_tubes(on_day(1))
  state.make(:send, on_day(1))
  day = each(1..=5)
  state.edit_spring(season => season.day = day)
  expect state.allows("ann", withdraw_first) == (day < 4)
}

fn withdraw_first(edit state: State) {
  state.edit_trench(trench => trench.withdraw_sample(on_day(1), 1))
}

test "a tube that's sent again can't have its first day back" {
  var state = spring_with_two_tubes(on_day(3))
  state.make(:send, on_day(1))
  withdraw_first(edit state)
  day = each(1..=3)
  expect state.allows("ann", after => after.make(:send, on_day(day))) == (day == 3)
}

test "a new team isn't given another's work" {
  var state = spring()
  state.make(each(:dig, :sample), on_day(1))
  expect not state.allows("ida", after => {
    add_team(edit after, "blue")
    after.trenches.put("blue", state.trench_of("red"))
  })
}

test "a tube keeps the day that it was taken, and the grains that it showed" {
  var sealed = spring(), later = spring()

  // Light has already reached the soil, so opening adds only grains.
  sealed.make(:sample, on_day(9))
  later.make(:sample, on_day(10))
  expect not sealed.allows("ann", state => state.trenches.put("red", later.trench_of("red")))

  var opened = copy sealed
  opened.edit_trench(trench => trench.open_sample(on_day(9), 1))
  expect not opened.allows("ann", state => state.trenches.put("red", sealed.trench_of("red")))
}

fn State.propose(edit self, author: Text?, revision: Int = 1) {
  proposal = Proposal { oldest_first: [new_flood.layer], argument: "It's on top." }
  @proposals.put("red", Proposal { ..proposal, revision, author })
}

test "only its team changes a proposal, while the season is open" {
  user = each("ann", "ida", "bo")
  expect spring().allows(user, state => state.propose(user)) == (user == "ann")
  expect not closed_spring().allows(user, state => state.propose(user))
}

test "a proposal has the next revision and its true author, and is never removed" {
  var state = spring()
  revision = each(1..=4)
  expect state.allows("ann", after => after.propose("ann", revision)) == (revision == 1)
  expect not state.allows("ann", after => after.propose("bo"))
  expect not state.allows("ann", after => after.propose(none))

  state.propose("bo", revision: 2)
  expect state.allows("ann", after => after.propose("ann", revision)) == (revision == 3)
  expect not state.allows("ann", after => after.proposals.remove("red"))
}

fn give_score(edit state: State) { state.scores.put("red", Score { points: 100, comment: "" }) }

test "only its instructor scores a team, once the season is closed, with or without a proposal" {
  (user, is_closed, has_proposed) = (each("ida", "ann", "jo"), each(true, false), each(true, false))
  var state = if is_closed { closed_spring() } else { spring() }
  if has_proposed { state.propose("ann") }
  expect state.allows(user, give_score) == (user == "ida" and is_closed)
}
