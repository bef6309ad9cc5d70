// A possible history is any ages for the layers. Claims use these terms to say what a team's
// evidence allows, whatever really happened. None of this code runs.
import ./layering { Contact, is_chain, lies_over }
import ./site { Event, Layer }

pub spec fn age_of(ages: Map<Layer, Int>, layer: Layer) -> Int { ages.get(layer) else 0 }

pub spec fn are_ages_of(events: Map<Layer, Event>, ages: Map<Layer, Int>) -> Bool {
  every layer, event in events { age_of(ages, layer) == event.age }
}

pub spec fn fits_contacts(ages: Map<Layer, Int>, contacts: [Contact]) -> Bool {
  every contact in contacts { age_of(ages, contact.upper) < age_of(ages, contact.lower) }
}

// In a history that fits the contacts, a layer is older than all that they put above it.
pub proof fn lower_is_older(ages: Map<Layer, Int>, contacts: [Contact]) {
  require fits_contacts(ages, contacts)

  claim every top: Layer, bottom: Layer {
    if lies_over(contacts, top, bottom) {
      top == bottom or age_of(ages, top) < age_of(ages, bottom)
    }
  }

  prove every chain: List<Layer>, top: Layer, bottom: Layer {
    if is_chain(contacts, chain, top, bottom) {
      top == bottom or age_of(ages, top) < age_of(ages, bottom)
    }
  } by {
    older_at_end(ages, contacts, chain, top, bottom)
  }
}

proof fn older_at_end(
  ages: Map<Layer, Int>,
  contacts: [Contact],
  chain: [Layer],
  top: Layer,
  bottom: Layer,
) {
  require fits_contacts(ages, contacts)

  claim if is_chain(contacts, chain, top, bottom) {
    top == bottom or age_of(ages, top) < age_of(ages, bottom)
  }

  if chain.size > 1 {
    older_at_end(ages, contacts, chain[..chain.size - 1], top, chain[chain.size - 2])
  }
}
