// Combines a team's dates with its layering. A layer is strictly older than anything above it,
// though perhaps by less than a year, so a range's ends pass from layer to layer unchanged.
import ./layering { Contact, Layering, extends_chain, is_chain, lies_over }
import ./sample { AgeRange }
import ./site { Layer }

// The laboratory's range for one sample.
pub data Date { sample: Int, layer: Layer, age: AgeRange }

// `upper` dates too old for `lower`, given that `layers` leads down from the one to the other.
pub data Contradiction { upper: Date, lower: Date, layers: List<Layer> }

// One end of a layer's range, with the date that sets it and the layers between them, top first.
pub data Bound { years: Int, date: Date, layers: List<Layer> }

// An end is none if nothing limits it.
pub data Estimate { layer: Layer, youngest: Bound?, oldest: Bound? }

pub data Chronology { estimates: List<Estimate>, contradictions: List<Contradiction> }

// The service can't tell which side of a contradiction is wrong, so neither narrows any range.
pub fn combine(contacts: [Contact], dates: [Date], layers: [Layer]) -> Chronology {
  claim result.follows_from(contacts, dates)
  claim result.estimates.map(estimate => estimate.layer) == layers

  // However our dates disagree, we're never shown a range that ends before it begins.
  claim every estimate in result.estimates { estimate.allows_an_age() }

  // Nor are we shown ranges that keep a layer from being strictly older than one above it.
  claim every upper in result.estimates {
    every lower in result.estimates { leaves_room(contacts, upper, lower) }
  }

  layering = Layering(contacts)
  contradictions = find_contradictions(layering, dates)
  undisputed = without_disputed(dates, contradictions)
  estimates = layers.map(layer => estimate_age(layering, undisputed, layer))
  prove every estimate in estimates { estimate.allows_an_age() } by {
    ends_are_in_order(layering, dates, contradictions, estimate)
  }

  prove every upper in estimates {
    every lower in estimates { leaves_room(contacts, upper, lower) }
  } by {
    layers_are_in_order(layering, dates, contradictions, upper, lower)
  }

  Chronology { estimates, contradictions }
}

// The dates that `combine` narrows its ranges by.
pub fn undisputed_dates(layering: Layering, dates: [Date]) -> List<Date> {
  claim every date: Date {
    result.has(date) == (dates.has(date) and not is_disputed(layering.contacts, dates, date))
  }

  without_disputed(dates, find_contradictions(layering, dates))
}

pub spec fn is_disputed(contacts: [Contact], dates: [Date], date: Date) -> Bool {
  any other in dates {
    (is_too_old_for(date, other) and lies_over(contacts, date.layer, other.layer))
      or (is_too_old_for(other, date) and lies_over(contacts, other.layer, date.layer))
  }
}

fn without_disputed(dates: [Date], contradictions: [Contradiction]) -> List<Date> {
  dates.filter(date => not contradictions.any(found => found.upper == date or found.lower == date))
}

fn find_contradictions(layering: Layering, dates: [Date]) -> List<Contradiction> {
  claim are_contradictions(layering.contacts, dates, result)

  dates.flat_map(upper => dates.filter_map(lower => compare(layering, upper, lower)))
}

fn compare(layering: Layering, upper: Date, lower: Date) -> Contradiction? {
  if upper.age.youngest < lower.age.oldest { return none }
  if upper.age.youngest == lower.age.oldest and upper.layer == lower.layer { return none }
  Contradiction { upper, lower, layers: try layering.chain(upper.layer, lower.layer) }
}

// Of several dates that give the same end, the first is taken.
pub fn estimate_age(layering: Layering, dates: [Date], layer: Layer) -> Estimate {
  claim result.layer == layer and is_supported(layering.contacts, dates, result)
  claim is_narrowest(layering.contacts, dates, result)

  from_above = dates.filter_map(date => {
    Bound { years: date.age.youngest, date, layers: try layering.chain(date.layer, layer) }
  })

  from_below = dates.filter_map(date => {
    Bound { years: date.age.oldest, date, layers: try layering.chain(layer, date.layer) }
  })

  Estimate {
    layer,
    youngest: from_above.max_by(bound => bound.years),
    oldest: from_below.min_by(bound => bound.years),
  }
}

// It reports just the real contradictions. The dates that are in none of those, and no others,
// narrow each range as far as they can.
pub spec fn Chronology.follows_from(self, contacts: [Contact], dates: [Date]) -> Bool {
  undisputed = undisputed_of(dates, @contradictions)
  are_contradictions(contacts, dates, @contradictions) and every estimate in @estimates {
    is_supported(contacts, undisputed, estimate) and is_narrowest(contacts, undisputed, estimate)
  }
}

spec fn undisputed_of(dates: [Date], contradictions: [Contradiction]) -> [Date] {
  dates.filter(date => every found in contradictions {
    found.upper != date and found.lower != date
  })
}

// Two dates of one layer can share an age, but a layer beneath needs an older one.
spec fn is_too_old_for(upper: Date, lower: Date) -> Bool {
  if upper.layer == lower.layer {
    upper.age.youngest > lower.age.oldest
  } else {
    upper.age.youngest >= lower.age.oldest
  }
}

spec fn clashes(contacts: [Contact], upper: Date, lower: Date, layers: [Layer]) -> Bool {
  is_too_old_for(upper, lower) and is_chain(contacts, layers, upper.layer, lower.layer)
}

// Each one that's reported is real, and each pair of dates that clash is reported.
spec fn are_contradictions(contacts: [Contact], dates: [Date], reported: [Contradiction]) -> Bool {
  (every found in reported {
    dates.has(found.upper)
      and dates.has(found.lower)
      and clashes(contacts, found.upper, found.lower, found.layers)
  })
    and every upper in dates {
      every lower in dates {
        every layers: List<Layer> {
          if clashes(contacts, upper, lower, layers) {
            any found in reported { found.upper == upper and found.lower == lower }
          }
        }
      }
    }
}

// Each end is that of a date which the contacts put on the right side of the layer.
spec fn is_supported(contacts: [Contact], dates: [Date], estimate: Estimate) -> Bool {
  (if estimate.youngest is some(Bound { years, date, layers }) {
    dates.has(date)
      and years == date.age.youngest
      and is_chain(contacts, layers, date.layer, estimate.layer)
  })
    and if estimate.oldest is some(Bound { years, date, layers }) {
      dates.has(date)
        and years == date.age.oldest
        and is_chain(contacts, layers, estimate.layer, date.layer)
    }
}

// Each date that the contacts put at, above or below the layer limits its range.
spec fn is_narrowest(contacts: [Contact], dates: [Date], estimate: Estimate) -> Bool {
  every date in dates {
    every chain: List<Layer> {
      (if is_chain(contacts, chain, date.layer, estimate.layer) {
        estimate.youngest is some(bound) and bound.years >= date.age.youngest
      })
        and if is_chain(contacts, chain, estimate.layer, date.layer) {
          estimate.oldest is some(bound) and bound.years <= date.age.oldest
        }
    }
  }
}

spec fn Estimate.allows_an_age(self) -> Bool {
  if @youngest is some(above) and @oldest is some(below) { above.years <= below.years }
}

// Two dates that crossed at a layer would clash with each other, and so be disputed.
proof fn ends_are_in_order(
  layering: Layering,
  dates: [Date],
  contradictions: [Contradiction],
  estimate: Estimate,
) {
  require are_contradictions(layering.contacts, dates, contradictions)
  require is_supported(layering.contacts, undisputed_of(dates, contradictions), estimate)

  claim estimate.allows_an_age()

  if estimate.youngest is some(above) and estimate.oldest is some(below) {
    extends_chain(layering, above.date.layer, below.layers, estimate.layer, below.date.layer)
  }
}

// No ages fit contacts that go round in a circle, and no site has those.
spec fn leaves_room(contacts: [Contact], upper: Estimate, lower: Estimate) -> Bool {
  if lies_over(contacts, upper.layer, lower.layer)
      and not lies_over(contacts, lower.layer, upper.layer)
      and upper.youngest is some(above)
      and lower.oldest is some(below) {
    above.years < below.years
  }
}

// Two dates that left no room would be joined by a chain through both layers, and so be disputed.
proof fn layers_are_in_order(
  layering: Layering,
  dates: [Date],
  contradictions: [Contradiction],
  upper: Estimate,
  lower: Estimate,
) {
  require are_contradictions(layering.contacts, dates, contradictions)
  require is_supported(layering.contacts, undisputed_of(dates, contradictions), upper)
  require is_supported(layering.contacts, undisputed_of(dates, contradictions), lower)

  claim leaves_room(layering.contacts, upper, lower)

  if layering.chain(upper.layer, lower.layer) is some(between)
      and upper.youngest is some(above)
      and lower.oldest is some(below) {
    extends_chain(layering, above.date.layer, between, upper.layer, lower.layer)
    extends_chain(layering, above.date.layer, below.layers, lower.layer, below.date.layer)

    // If both dates were from one layer, the chain would be a circle.
    extends_chain(layering, lower.layer, above.layers, above.date.layer, upper.layer)
  }
}
