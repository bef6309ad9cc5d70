// A tube of sand, and what the laboratory makes of it. Luminescence dating measures how long ago
// the sand last saw light, which is its layer's age only if it saw plenty then, and has seen none
// since.
import server/store
import ./refusal { Refusal }
import ./site { LabError, Layer, Material, Site, Soil }
import ./square { Square }

pub data AgeRange { youngest: Int, oldest: Int }

pub spec fn AgeRange.holds(self, age: Int) -> Bool { @youngest <= age <= @oldest }

pub type Report = dated(AgeRange) | exposed_to_light

// How the sand looks in an open tube. Mixed sand has lumps of older soil, and dates too old.
pub type Grains = clean | mixed

// What a team has done with a tube. It's `sealed` or `opened` while the team has it. Either kind
// can be `sent`, and stays so after its result has come back, unless it's withdrawn first.
pub type TubeState = sealed | opened | sent

pub type Sample {
  pub readonly square: Square,
  pub readonly level: Int,
  pub readonly taken_on: Int,
  pub readonly has_seen_light: Bool,
  pub readonly grains: Grains? = none,  // It's none until the tube is opened.
  pub readonly due_on: Int? = none,     // It's none while the team has the tube.
  pub is_set_aside: Bool = false,       // The team doesn't trust its date.
  soil: Soil,                           // This has the true age, so it stays private.
}
  claim @grains is none or @has_seen_light
  claim if @grains is some(seen) { (seen is :mixed) == (@soil.event.inherited_years > 0) }

pub Sample is store.Row

// Sun, rain and boots work daylight further into a surface for each day that it lies open.
pub fn lit_depth_cm(days_open: Int) -> Int { 3 + 2 * days_open }

pub fn Sample.new(square: Square, level: Int, soil: Soil, uncovered_on: Int, day: Int) -> Sample {
  has_seen_light = soil.thickness_cm <= lit_depth_cm(day - uncovered_on)
  Sample { square, level, taken_on: day, has_seen_light, soil }
}

// The tube holds the very soil that the site has in that place, and so has its age.
pub spec fn Sample.is_from(self, site: Site) -> Bool { site.soil(@square, @level) == @soil }

pub fn Sample.layer(self) -> Layer { @soil.event.layer }

pub fn Sample.material(self) -> Material { @soil.event.material }

pub spec fn Sample.marked(self, is_set_aside: Bool) -> Sample { Sample { ..self, is_set_aside } }

pub spec fn Sample.unsent(self) -> Sample { Sample { ..self, due_on: none } }

pub fn Sample.state(self) -> TubeState {
  if @due_on is not none { return :sent }
  if @grains is none { :sealed } else { :opened }
}

pub fn Sample.check_in_hand(self) {
  if @state() is :sent { fail Refusal.already_sent }
}

pub fn Sample.open(edit self) {
  @check_in_hand()
  @grains = if @soil.event.has_mixed_sand() { :mixed } else { :clean }
  @has_seen_light = true
}

pub fn Sample.send(edit self, due_on: Int) {
  proved require @due_on is none

  @due_on = due_on
}

// A team that could withdraw a tube after reading its result would get that result for nothing.
pub fn Sample.withdraw(edit self, day: Int) {
  due = @due_on else fail Refusal.not_sent
  if due <= day { fail Refusal.already_reported }
  @due_on = none
}

// Returns none until the result has come back.
pub fn Sample.report(self, day: Int) -> Report? {
  claim (result is not none) == (@due_on is some(due) and due <= day)
  claim if result is some(report) { (report is :exposed_to_light) == @has_seen_light }
  claim if result is some(:dated(range)) {
    range.holds(@soil.event.age + @soil.event.inherited_years)
  }

  // A much wider range would hold the age too, but be of no use. The 20 years are for rounding.
  claim if result is some(:dated(range)) {
    range.oldest - range.youngest <= (@soil.event.age + @soil.event.inherited_years) * 13 / 100 + 20
  }

  if day < try @due_on { return none }
  if @has_seen_light { return :exposed_to_light }
  :dated(measure(@soil.event.age + @soil.event.inherited_years, @soil.lab_error))
}

// The laboratory quotes 6% either way, rounded outward to decades, which covers its worst error.
fn measure(years_in_dark: Int, lab_error: LabError) -> AgeRange {
  thousandths = years_in_dark * (1_000 + lab_error)
  AgeRange {
    youngest: (thousandths * 94).floor_div(1_000_000) * 10,
    oldest: (thousandths * 106).ceil_div(1_000_000) * 10,
  }
}

// Whether this is the same tube as `earlier`, with nothing undone but its sending. Whether that was
// undone in time is for `Trench.keeps_terms` to say.
pub fn Sample.continues(self, earlier: Sample) -> Bool {
  (@square, @level, @soil) == (earlier.square, earlier.level, earlier.soil)
    and @taken_on == earlier.taken_on
    and (earlier.grains is none or @grains == earlier.grains)
    and (@has_seen_light or not earlier.has_seen_light)
    and (earlier.due_on is none or @due_on is none or @due_on == earlier.due_on)
}
