// One team's excavation of its own copy of the site. A Trench records only what the team has
// uncovered, so whatever is worked out from one can't depend on soil that's still buried.
import server/store
import ./layering { Contact }
import ./refusal { Refusal }
import ./sample { Sample }
import ./season { Season }
import ./site { Layer, Material, Site, Soil }
import ./square { Square }

// What a team sees of soil that it has uncovered. `level` counts the soils that lay above it.
pub data Face { level: Int, layer: Layer, material: Material, thickness_cm: Int, uncovered_on: Int }

pub type Surface = soil(Face) | bedrock

// `beneath` is none where the soil lay on bedrock.
pub data Dig { day: Int, square: Square, removed: Face, beneath: Layer? }

pub type Trench {
  pub readonly surface: Map<Square, Surface>,
  pub readonly digs: List<Dig> = [],
  pub readonly samples: List<Sample> = [],
}
  // Soil that has been removed is never at the surface again.
  claim every dig in @digs {
    if @surface.get(dig.square) is some(:soil(face)) { face.level > dig.removed.level }
  }
  // No dig is ever undone.
  claim every method {
    every dig in old @digs { @digs.has(dig) }
  }
  // A sample that has seen light stays that way.
  claim every method {
    every i, was in old @samples {
      @samples.get(i) is some(now) and (now.has_seen_light or not was.has_seen_light)
    }
  }
  // One that has been sent keeps its day, unless it's withdrawn.
  claim every method except [withdraw_sample] {
    every i, was in old @samples {
      @samples.get(i) is some(now) and (was.due_on is none or now.due_on == was.due_on)
    }
  }

pub Trench is store.Row

pub fn Trench.new(site: Site) -> Trench {
  claim result.is_dug_in(site) and result.digs.is_empty() and result.samples.is_empty()

  Trench { surface: Map.of(site.stacks.keys(), square => (square, uncover(site, square, 0, 1))) }
}

fn uncover(site: Site, square: Square, level: Int, day: Int) -> Surface {
  Soil { event, thickness_cm, .. } = site.soil(square, level) else return :bedrock
  :soil(Face {
    level,
    layer: event.layer,
    material: event.material,
    thickness_cm,
    uncovered_on: day,
  })
}

pub fn Surface.face(self) -> Face? {
  if self is :soil(face) { face } else { none }
}

pub fn Trench.has_removed(self, square: Square, level: Int) -> Bool {
  @digs.any(dig => dig.square == square and dig.removed.level == level)
}

// Each square of the site shows its highest soil that hasn't been removed.
pub spec fn Trench.is_dug_in(self, site: Site) -> Bool {
  every square: Square {
    match @surface.get(square) {
      some(:soil(face)) => face.is_of(site, square) and @has_uncovered(square, face)
      some(:bedrock) => site.stacks.get(square) is some(stack) and @has_cleared(square, stack.size)
      none => not site.stacks.has(square)
    }
  }
}

pub spec fn Face.is_of(self, site: Site, square: Square) -> Bool {
  site.soil(square, @level) is some(soil)
    and (@layer, @material, @thickness_cm)
      == (soil.event.layer, soil.event.material, soil.thickness_cm)
}

// All of the soil above this level has been removed.
spec fn Trench.has_cleared(self, square: Square, level: Int) -> Bool {
  every above in 0..level { @has_removed(square, above) }
}

// The face has lain open since the soil on it was dug, or since day 1 if there was none.
spec fn Trench.has_uncovered(self, square: Square, face: Face) -> Bool {
  if face.level == 0 { return face.uncovered_on == 1 }
  @has_cleared(square, face.level) and any dig in @digs {
    dig.square == square and dig.removed.level == face.level - 1 and dig.day == face.uncovered_on
  }
}

pub fn Trench.digs_left(self, season: Season) -> Int {
  if season.is_closed or season.day > season.terms.field_days { return 0 }
  season.terms.digs_per_day - @digs.count(dig => dig.day == season.day)
}

pub fn Trench.tubes_left(self, season: Season) -> Int { season.terms.tubes - @samples.size }

pub fn Trench.dates_left(self, season: Season) -> Int {
  season.terms.dates - @samples.count(sample => sample.state() is :sent)
}

spec fn Trench.can_reach(self, season: Season, square: Square, layer: Layer) -> Bool {
  not season.is_closed
    and season.day <= season.terms.field_days
    and @surface.get(square) is some(:soil(face))
    and face.layer == layer
}

spec fn Trench.can_reach_sand(self, season: Season, square: Square, layer: Layer) -> Bool {
  @can_reach(season, square, layer)
    and @surface.get(square) is some(:soil(face))
    and face.material is not :clay
}

spec fn Trench.may_dig(self, season: Season, square: Square, layer: Layer) -> Bool {
  @can_reach(season, square, layer)
    and @digs.count(dig => dig.day == season.day) < season.terms.digs_per_day
}

spec fn Trench.may_sample(self, season: Season, square: Square, layer: Layer) -> Bool {
  @can_reach_sand(season, square, layer) and @samples.size < season.terms.tubes
}

// A move names the layer that it means, so that when two teammates ask for the same dig, the second
// doesn't destroy a layer that neither has looked at.
fn Trench.reach(self, square: Square, layer: Layer) -> Face {
  surface = @surface.get(square) else fail Refusal.outside_site
  if surface is :soil(face) and face.layer == layer { return face }
  was_removed = @digs.any(dig => dig.square == square and dig.removed.layer == layer)
  fail if was_removed { Refusal.soil_removed } else { Refusal.not_at_surface }
}

// Removes the top layer from one square.
pub fn Trench.dig(edit self, season: Season, site: Site, square: Square, layer: Layer) {
  claim succeeds == (old self).may_dig(season, square, layer)
  claim if fails :no_digs_left { @can_reach(season, square, layer) }
  claim if fails { identical(self, old self) }
  claim if succeeds {
    @digs.last() is some(dig)
      and @digs == old @digs + [dig]
      and dig.day == season.day
      and dig.square == square
      and dig.removed.layer == layer
      and (old @surface).get(square) == :soil(dig.removed)
      and not (old self).has_removed(square, dig.removed.level)
      and dig.beneath == site.soil(square, dig.removed.level + 1)?.event.layer
  }

  claim if succeeds {
    @digs.count(dig => dig.day == season.day) <= season.terms.digs_per_day
      and season.day <= season.terms.field_days
      and not season.is_closed
  }

  claim if (old self).is_dug_in(site) { @is_dug_in(site) }
  claim @samples == old @samples

  season.check_field_day()
  removed = @reach(square, layer)
  if @digs_left(season) <= 0 { fail Refusal.no_digs_left }
  uncovered = uncover(site, square, removed.level + 1, season.day)
  @digs.push(Dig { day: season.day, square, removed, beneath: uncovered.face()?.layer })
  @surface[square] = uncovered
}

// Drives a tube into the top layer of one square, and returns the sample's number.
pub fn Trench.take_sample(
  edit self,
  season: Season,
  site: Site,
  square: Square,
  layer: Layer,
) -> Int {
  claim succeeds == (old self).may_sample(season, square, layer)
  claim if fails :no_tubes_left { @can_reach_sand(season, square, layer) }
  claim if fails { identical(self, old self) }
  claim if succeeds {
    @samples.last() is some(taken)
      and @samples == old @samples + [taken]
      and taken.square == square
      and not @has_removed(square, taken.level)
      and site.soil(square, taken.level)?.event.layer == taken.layer()
      and @samples.size <= season.terms.tubes
      and season.day <= season.terms.field_days
      and not season.is_closed
  }

  claim identical(@surface, old @surface) and @digs == old @digs

  // The tube is sealed, and holds the named layer, from soil that nothing still covers. It's
  // exposed just if light has gone right through that soil, at 3 cm on the first day and 2 on each
  // after.
  claim if succeeds and (old self).is_dug_in(site) {
    @samples.get(result - 1) is some(taken)
      and result == @samples.size
      and (taken.taken_on, taken.layer()) == (season.day, layer)
      and taken.grains is none
      and taken.due_on is none
      and not taken.is_set_aside
      and taken.is_from(site)
      and @has_cleared(square, taken.level)
      and @surface.get(square) is some(:soil(face))
      and taken.level == face.level
      and taken.has_seen_light == (face.thickness_cm <= 3 + 2 * (season.day - face.uncovered_on))
  }

  season.check_field_day()
  face = @reach(square, layer)
  if not face.material.has_sand { fail Refusal.no_sand }
  if @tubes_left(season) <= 0 { fail Refusal.no_tubes_left }
  soil = site.soil(square, face.level) else panic("a trench's surface is soil of its own site")
  @samples.push(Sample(square, face.level, soil, face.uncovered_on, season.day))
  @samples.size
}

// Samples are numbered from 1.
pub fn Trench.has_sample(self, number: Int) -> Bool { 1 <= number <= @samples.size }

fn Trench.position_of(self, number: Int) -> Int {
  if not @has_sample(number) { fail Refusal.no_such_sample }
  number - 1
}

spec fn Trench.has_in_hand(self, number: Int) -> Bool {
  @samples.get(number - 1) is some(sample) and sample.due_on is none
}

spec fn Trench.is_waiting_for(self, number: Int, day: Int) -> Bool {
  @samples.get(number - 1) is some(sample) and sample.due_on is some(due) and day < due
}

spec fn Trench.differs_only_in(self, earlier: Trench, number: Int) -> Bool {
  identical(@surface, earlier.surface)
    and @digs == earlier.digs
    and @samples.size == earlier.samples.size
    and every i, was in earlier.samples { i == number - 1 or @samples[i] == was }
}

pub fn Trench.open_sample(edit self, season: Season, number: Int) {
  claim succeeds == (not season.is_closed and (old self).has_in_hand(number))
  claim if fails { identical(self, old self) } else { @differs_only_in(old self, number) }
  claim if succeeds { @samples[number - 1].has_seen_light and @has_in_hand(number) }
  claim if succeeds { @samples[number - 1].grains is not none }

  season.check_open()
  @samples[@position_of(number)].open()
}

// The laboratory takes any tube. Whether one is worth a date is for the team to judge.
pub fn Trench.send_sample(edit self, season: Season, number: Int) {
  claim succeeds
    == (not season.is_closed
      and (old self).has_in_hand(number)
      and (old @samples).count(sample => sample.due_on is not none) < season.terms.dates)
  claim if fails :no_dates_left { not season.is_closed and @has_in_hand(number) }
  claim if fails { identical(self, old self) } else { @differs_only_in(old self, number) }
  claim if succeeds {
    @samples[number - 1].due_on is some(due)
      and due == season.day + season.terms.lab_days
      and @samples[number - 1].has_seen_light == (old @samples)[number - 1].has_seen_light
      and @samples.count(sample => sample.due_on is not none) <= season.terms.dates
  }

  season.check_open()
  position = @position_of(number)

  // This comes first, so that whoever sends the last date's tube again is told that it has gone.
  @samples[position].check_in_hand()
  if @dates_left(season) <= 0 { fail Refusal.no_dates_left }
  @samples[position].send(due_on: season.day + season.terms.lab_days)
}

// Takes a tube back from the laboratory, along with the date that it cost.
pub fn Trench.withdraw_sample(edit self, season: Season, number: Int) {
  claim succeeds == (not season.is_closed and (old self).is_waiting_for(number, season.day))
  claim if fails { identical(self, old self) } else { @differs_only_in(old self, number) }
  claim if succeeds { @samples[number - 1] == (old @samples)[number - 1].unsent() }
  claim if succeeds { @dates_left(season) == (old self).dates_left(season) + 1 }

  // Every result that the team could have read still stands, and still costs it a date.
  claim every i, was in old @samples {
    if was.report(season.day) is some(report) {
      @samples[i].report(season.day) == report and not @has_in_hand(i + 1)
    }
  }

  season.check_open()
  @samples[@position_of(number)].withdraw(season.day)
}

pub fn Trench.set_aside(edit self, season: Season, number: Int, is_set_aside: Bool) {
  claim succeeds == (not season.is_closed and 1 <= number <= @samples.size)
  claim if fails { identical(self, old self) } else { @differs_only_in(old self, number) }
  claim if succeeds {
    @samples[number - 1] == (old @samples)[number - 1].marked(is_set_aside)
  }

  season.check_open()
  @samples[@position_of(number)].is_set_aside = is_set_aside
}

pub spec fn Trench.has_found(self, layer: Layer) -> Bool {
  (any dig in @digs { dig.removed.layer == layer })
    or any _, top in @surface { top is :soil(face) and face.layer == layer }
}

// Every layer that the team has uncovered, in the order of their numbers.
pub fn Trench.layers(self) -> Map<Layer, Material> {
  claim every layer: Layer { result.has(layer) == @has_found(layer) }

  faces = @digs.map(dig => dig.removed) + @surface.filter_map((_, surface) => surface.face())
  Map.of(faces.sorted_by(face => Int(face.layer)), face => (face.layer, face.material))
}

pub spec fn Trench.has_seen(self, contact: Contact) -> Bool {
  any dig in @digs {
    dig.removed.layer == contact.upper and dig.beneath == contact.lower
  }
}

pub fn Trench.contacts(self) -> List<Contact> {
  claim every contact: Contact { result.has(contact) == @has_seen(contact) }

  seen = @digs.filter_map(dig => Contact { upper: dig.removed.layer, lower: try dig.beneath })
  Set.of(seen).keys()
}

// Whether this trench still has every move that was made in `earlier`, but for withdrawn sends.
pub fn Trench.continues(self, earlier: Trench) -> Bool {
  @digs.first_items(earlier.digs.size) == earlier.digs
    and every i, was in earlier.samples { @samples.get(i) is some(now) and now.continues(was) }
}

// Whether the moves since `earlier` were made today, and within the season's terms. It shares no
// code with the moves, so that a slip in one of them doesn't get past it too.
pub fn Trench.keeps_terms(self, earlier: Trench, season: Season) -> Bool {
  Season { day, terms, .. } = season
  digs_today = @digs.count(dig => dig.day == day)
  digs_are_fair = every i in earlier.digs.size..@digs.size {
    @digs[i].day == day and day <= terms.field_days and digs_today <= terms.digs_per_day
  }

  tubes_are_fair = every i in earlier.samples.size..@samples.size {
    @samples[i].taken_on == day and day <= terms.field_days and i < terms.tubes
  }

  dates_used = @samples.count(sample => sample.due_on is not none)
  dates_are_fair = every i, sample in @samples {
    was_due_on = earlier.samples.get(i)?.due_on
    sample.due_on == was_due_on
      or (sample.due_on == day + terms.lab_days and dates_used <= terms.dates)
      or (sample.due_on is none and was_due_on is some(due) and day < due)
  }

  digs_are_fair and tubes_are_fair and dates_are_fair
}
