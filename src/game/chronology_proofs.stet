// The terms and lemmas for the claims in chronology.stet. None of this code runs.
part of chronology

// It reports just the real contradictions. The dates that are in none of those, and no others,
// narrow each range as far as they can.
pub spec fn Chronology.follows_from(self, contacts: [Contact], dates: [Date]) -> Bool {
  undisputed = undisputed_of(dates, @contradictions)
  are_contradictions(contacts, dates, @contradictions) and every estimate in @estimates {
    is_supported(contacts, undisputed, estimate) and is_narrowest(contacts, undisputed, estimate)
  }
}

// Each end is that of a date which the contacts put on the right side of the layer.
spec fn is_supported(contacts: [Contact], dates: [Date], estimate: Estimate) -> Bool {
  (if estimate.youngest is some(Bound { years, date, layers }) {
    dates.has(date)
      and years == date.age.youngest
      and is_chain(contacts, layers, date.layer, estimate.layer)
  })
    and if estimate.oldest is some(Bound { years, date, layers }) {
      dates.has(date)
        and years == date.age.oldest
        and is_chain(contacts, layers, estimate.layer, date.layer)
    }
}

// Each date that the contacts put at, above or below the layer limits its range.
spec fn is_narrowest(contacts: [Contact], dates: [Date], estimate: Estimate) -> Bool {
  every date in dates {
    every chain: List<Layer> {
      (if is_chain(contacts, chain, date.layer, estimate.layer) {
        estimate.youngest is some(bound) and bound.years >= date.age.youngest
      })
        and if is_chain(contacts, chain, estimate.layer, date.layer) {
          estimate.oldest is some(bound) and bound.years <= date.age.oldest
        }
    }
  }
}

spec fn Estimate.allows_an_age(self) -> Bool {
  if @youngest is some(above) and @oldest is some(below) { above.years <= below.years }
}

// Two dates that crossed at a layer would clash with each other, and so be disputed.
proof fn ends_are_in_order(evidence: Evidence, estimate: Estimate) {
  require is_supported(evidence.layering.contacts, evidence.dates, estimate)

  claim estimate.allows_an_age()

  layering = evidence.layering
  if estimate.youngest is some(above) and estimate.oldest is some(below) {
    extends_chain(layering, above.date.layer, below.layers, estimate.layer, below.date.layer)
  }
}

// No ages fit contacts that go round in a circle, and no site has those.
spec fn leaves_room(contacts: [Contact], upper: Estimate, lower: Estimate) -> Bool {
  if lies_over(contacts, upper.layer, lower.layer)
      and not lies_over(contacts, lower.layer, upper.layer)
      and upper.youngest is some(above)
      and lower.oldest is some(below) {
    above.years < below.years
  }
}

// Two dates that left no room would be joined by a chain through both layers, and so be disputed.
proof fn layers_are_in_order(evidence: Evidence, upper: Estimate, lower: Estimate) {
  require is_supported(evidence.layering.contacts, evidence.dates, upper)
  require is_supported(evidence.layering.contacts, evidence.dates, lower)

  claim leaves_room(evidence.layering.contacts, upper, lower)

  layering = evidence.layering
  if layering.chain(upper.layer, lower.layer) is some(between)
      and upper.youngest is some(above)
      and lower.oldest is some(below) {
    extends_chain(layering, above.date.layer, between, upper.layer, lower.layer)
    extends_chain(layering, above.date.layer, below.layers, lower.layer, below.date.layer)

    // If both dates were from one layer, the chain would be a circle.
    extends_chain(layering, lower.layer, above.layers, above.date.layer, upper.layer)
  }
}
