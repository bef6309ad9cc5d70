// A buried site and the history that made it. Teams see it only as they dig.
import ./square { Square }

// A layer's number in the site's records. It says nothing about the layer's age.
pub type Layer = distinct Int

// Every age is in years before the present, so a larger one is older.
pub type Years = Int where 0 <= it <= 1_000_000

pub type Cause = flood | floor | pit

pub table Material | cause: Cause | has_sand: Bool {
  flood_sand       | :flood       | true
  clay             | :floor       | false
  blown_sand       | :pit         | true
  backfill         | :pit         | true
}

// What left a layer, and when. Sand that was moved without seeing enough daylight still has some
// of its earlier signal, and so seems `inherited_years` older than its layer.
pub data Event { layer: Layer, material: Material, age: Years, inherited_years: Years = 0 }

pub fn Event.has_mixed_sand(self) -> Bool { @inherited_years > 0 }

// How far the laboratory's measurement is off, in parts per thousand.
pub type LabError = Int where -50 <= it <= 50

// The part of a layer that lies in one square. Its lab error is fixed when the site is built, so
// that teams who sample the same soil get the same range.
pub data Soil { event: Event, thickness_cm: Int, lab_error: LabError = 0 }

// Each square's stack of soil is listed from the top down, and rests on bedrock.
pub data Site { stacks: Map<Square, List<Soil>> }

// Returns the soil that has `level` others above it, or none for bedrock.
pub fn Site.soil(self, square: Square, level: Int) -> Soil? { (try @stacks.get(square)).get(level) }

// The events that left something to find, oldest first. A pit may have removed all trace of others.
pub fn Site.history(self) -> List<Event> {
  var events = List<Event>()
  for _, stack in @stacks {
    for soil in stack { events.push_unique(soil.event) }
  }

  events.sorted_by(event => -event.age)
}

pub fn by_layer(history: [Event]) -> Map<Layer, Event> { Map.of(history, it => (it.layer, it)) }
