// Which layers are known to lie above which, by following contacts from square to square.
import ./site { Layer }

// One layer was seen to lie directly on another, so it's the younger of the two.
pub data Contact { upper: Layer, lower: Layer }

// A chain goes down from `top` to `bottom`, one contact at a time. A layer alone is a chain.
pub spec fn is_chain(contacts: [Contact], chain: [Layer], top: Layer, bottom: Layer) -> Bool {
  chain.size > 0
    and chain[0] == top
    and chain[chain.size - 1] == bottom
    and every i in 1..chain.size {
      contacts.has(Contact { upper: chain[i - 1], lower: chain[i] })
    }
}

// The contacts show that `top` is at or above `bottom`.
pub spec fn lies_over(contacts: [Contact], top: Layer, bottom: Layer) -> Bool {
  any chain: List<Layer> { is_chain(contacts, chain, top, bottom) }
}

// A chain from one layer to each layer that's known to be at or below it.
type Descent = Map<Layer, List<Layer>>

spec fn is_descent(contacts: [Contact], top: Layer, descent: Descent) -> Bool {
  descent.has(top)
    and (every bottom, chain in descent { is_chain(contacts, chain, top, bottom) })
    and every contact in contacts {
      if descent.has(contact.upper) { descent.has(contact.lower) }
    }
}

pub type Layering { pub readonly contacts: List<Contact>, descents: Map<Layer, Descent> }
  claim every top, descent in @descents { is_descent(@contacts, top, descent) }
  claim every contact in @contacts { @descents.has(contact.upper) }

pub fn Layering.new(contacts: [Contact]) -> Layering {
  claim result.contacts == contacts

  var descents = Map<Layer, Descent>()
  for contact in contacts {
    if not descents.has(contact.upper) {
      descents[contact.upper] = descend(contacts, contact.upper)
    }
  }

  Layering { contacts, descents }
}

fn descend(contacts: [Contact], top: Layer) -> Descent {
  claim is_descent(contacts, top, result)

  var descent = Descent()
  descent[top] = [top]
  loop {
    invariant descent.has(top)
    invariant every bottom, chain in descent { is_chain(contacts, chain, top, bottom) }

    next = contacts.first_where(contact => {
      descent.has(contact.upper) and not descent.has(contact.lower)
    })

    Contact { upper, lower } = next else return descent
    descent[lower] = descent[upper] + [lower]
  }
}

// Returns none if the contacts don't show that `top` is at or above `bottom`.
pub fn Layering.chain(self, top: Layer, bottom: Layer) -> List<Layer>? {
  claim if result is some(chain) { is_chain(@contacts, chain, top, bottom) }
  claim every chain: List<Layer> {
    if is_chain(@contacts, chain, top, bottom) { result is not none }
  } by {
    follows_chain(self, chain, top, bottom)
  }

  if top == bottom { return [top] }
  (try @descents.get(top)).get(bottom)
}

proof fn follows_chain(layering: Layering, chain: [Layer], top: Layer, bottom: Layer) {
  claim if is_chain(layering.contacts, chain, top, bottom) and top != bottom {
    layering.descents.get(top) is some(descent) and descent.has(bottom)
  }

  if chain.size > 1 {
    follows_chain(layering, chain[..chain.size - 1], top, chain[chain.size - 2])
  }
}

pub proof fn extends_chain(
  layering: Layering,
  top: Layer,
  rest: [Layer],
  middle: Layer,
  bottom: Layer,
) {
  claim if layering.chain(top, middle) is not none
      and is_chain(layering.contacts, rest, middle, bottom) {
    layering.chain(top, bottom) is not none
  }

  if rest.size > 1 {
    extends_chain(layering, top, rest[..rest.size - 1], middle, rest[rest.size - 2])
  }
}
