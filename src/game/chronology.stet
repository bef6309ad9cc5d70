// Combines a team's dates with its layering. A layer is strictly older than anything above it,
// though perhaps by less than a year, so a range's ends pass from layer to layer unchanged.
part chronology_proofs

import ./evidence {
  Contradiction, Date, Evidence, are_contradictions, evidence_on, results_on, undisputed_of,
}
import ./layering { Contact, Layering, extends_chain, is_chain, lies_over }
import ./site { Layer }
import ./trench { Trench }

// One end of a layer's range, with the date that sets it and the layers between them, top first.
pub data Bound { years: Int, date: Date, layers: List<Layer> }

// An end is none if nothing limits it.
pub data Estimate { layer: Layer, youngest: Bound?, oldest: Bound? }

pub data Chronology { estimates: List<Estimate>, contradictions: List<Contradiction> }

pub fn chronology_on(day: Int, trench: Trench) -> Chronology {
  claim result.follows_from(trench.contacts(), results_on(day, trench))

  // It lists each layer that the team has uncovered once, and no other.
  claim result.estimates.all_distinct(estimate => estimate.layer)
  claim every layer: Layer {
    result.estimates.any(estimate => estimate.layer == layer) == trench.has_found(layer)
  }

  combine(evidence_on(day, trench), trench.layers().keys())
}

pub fn combine(take evidence: Evidence, layers: [Layer]) -> Chronology {
  claim result.follows_from(evidence.layering.contacts, evidence.results)
  claim result.estimates.map(estimate => estimate.layer) == layers

  // However our dates disagree, we're never shown a range that ends before it begins.
  claim every estimate in result.estimates { estimate.allows_an_age() }

  // Nor are we shown ranges that keep a layer from being strictly older than one above it.
  claim every upper in result.estimates {
    every lower in result.estimates { leaves_room(evidence.layering.contacts, upper, lower) }
  }

  estimates = layers.map(layer => estimate_age(evidence.layering, evidence.dates, layer))
  prove every estimate in estimates { estimate.allows_an_age() } by {
    ends_are_in_order(evidence, estimate)
  }

  prove every upper in estimates {
    every lower in estimates { leaves_room(evidence.layering.contacts, upper, lower) }
  } by {
    layers_are_in_order(evidence, upper, lower)
  }

  Chronology { estimates, contradictions: evidence.contradictions }
}

// Of several dates that give the same end, the first is taken.
pub fn estimate_age(layering: Layering, dates: [Date], layer: Layer) -> Estimate {
  claim result.layer == layer and is_supported(layering.contacts, dates, result)
  claim is_narrowest(layering.contacts, dates, result)

  from_above = dates.filter_map(date => {
    Bound { years: date.age.youngest, date, layers: try layering.chain(date.layer, layer) }
  })

  from_below = dates.filter_map(date => {
    Bound { years: date.age.oldest, date, layers: try layering.chain(layer, date.layer) }
  })

  Estimate {
    layer,
    youngest: from_above.max_by(bound => bound.years),
    oldest: from_below.min_by(bound => bound.years),
  }
}
