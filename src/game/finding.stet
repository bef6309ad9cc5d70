// Something that a team says of the site, and the samples that it cites for it.
import ./possible_history { age_of }
import ./site { Layer }

pub data Sequence { older: Layer, younger: Layer } where older != younger

pub type StatedYears = Int where 0 <= it <= 100_000

// Both ends are inclusive.
pub data Age { layer: Layer, youngest: StatedYears?, oldest: StatedYears? }
  where is_range(youngest, oldest)

pub fn is_range(youngest: StatedYears?, oldest: StatedYears?) -> Bool {
  match (youngest, oldest) {
    (some(low), some(high)) => low <= high
    (none, none) => false
    else => true
  }
}

pub type Statement = order(Sequence) | age(Age)

pub spec fn Statement.is_true_of(self, ages: Map<Layer, Int>) -> Bool {
  match self {
    :order(order) => age_of(ages, order.older) > age_of(ages, order.younger)
    :age(age) => (if age.youngest is some(low) { low <= age_of(ages, age.layer) })
      and if age.oldest is some(high) { age_of(ages, age.layer) <= high }
  }
}

pub type Citations = List<Int>
  where it.size <= 10 and Set.of(it).size == it.size, "must cite at most 10 tubes, once each"

pub data Finding { statement: Statement, samples: Citations = [] }

// The layers that it's about, lower number first. An age has its one layer twice.
pub fn Finding.subject(self) -> (Layer, Layer) {
  match @statement {
    :order(Sequence { older, younger }) => if Int(older) < Int(younger) {
      (older, younger)
    } else {
      (younger, older)
    }
    :age(age) => (age.layer, age.layer)
  }
}

pub spec fn Finding.names(self, layer: Layer) -> Bool {
  match @statement {
    :order(order) => layer == order.older or layer == order.younger
    :age(age) => layer == age.layer
  }
}

// They're two ages of one layer, or two orders of one pair, either way round.
pub spec fn Finding.repeats(self, other: Finding) -> Bool {
  match (@statement, other.statement) {
    (:order(order), :order(_)) => other.names(order.older) and other.names(order.younger)
    (:age(age), :age(_)) => other.names(age.layer)
    else => false
  }
}
