// Judges a finding by the team's own evidence. Only the samples that it cites can support it, but
// any that count can refute it.
import ./chronology { estimate_age }
import ./evidence { Date, Evidence }
import ./finding { Age, Finding, Sequence, Statement }
import ./layering { Layering, lies_over }
import ./site { Layer }

pub type Standing = supported | refuted | unsupported

// `through` is a chain of layers, top first, and `rests_on` has samples' numbers, in order.
pub data Judgment { standing: Standing, through: List<Layer> = [], rests_on: List<Int> = [] }

pub fn judge(finding: Finding, evidence: Evidence) -> Judgment {
  claim if result.standing is :supported {
    supports(evidence, result.rests_on, finding.statement)
      and every number in result.rests_on { finding.samples.has(number) }
  }

  claim if result.standing is :refuted { refutes(evidence, result.rests_on, finding.statement) }
  claim if result.standing is :unsupported {
    not supports(evidence, finding.samples, finding.statement)
      and every samples: List<Int> { not refutes(evidence, samples, finding.statement) }
  }

  cited = evidence.dates.filter(date => finding.samples.has(date.sample))
  match finding.statement {
    :order(order) => judge_order(order, evidence, cited)
    :age(age) => judge_age(age, evidence, cited)
  }
}

fn judge_order(order: Sequence, evidence: Evidence, cited: [Date]) -> Judgment {
  Sequence { older, younger } = order
  Evidence { layering, dates, .. } = evidence
  if layering.chain(younger, older) is some(through) {
    Judgment { standing: :supported, through }
  } else if layering.chain(older, younger) is some(through) {
    Judgment { standing: :refuted, through }
  } else if wholly_before(layering, cited, older, younger) is some(rests_on) {
    Judgment { standing: :supported, rests_on }
  } else if wholly_before(layering, dates, younger, older) is some(rests_on) {
    Judgment { standing: :refuted, rests_on }
  } else {
    Judgment { standing: :unsupported }
  }
}

fn judge_age(age: Age, evidence: Evidence, cited: [Date]) -> Judgment {
  Evidence { layering, dates, .. } = evidence
  if wholly_within(layering, cited, age) is some(rests_on) {
    Judgment { standing: :supported, rests_on }
  } else if wholly_outside(layering, dates, age) is some(rests_on) {
    Judgment { standing: :refuted, rests_on }
  } else {
    Judgment { standing: :unsupported }
  }
}

// The samples that put one layer's range wholly before the other's, if these dates do.
fn wholly_before(layering: Layering, dates: [Date], older: Layer, younger: Layer) -> List<Int>? {
  earlier = try estimate_age(layering, dates, older).youngest
  later = try estimate_age(layering, dates, younger).oldest
  if earlier.years <= later.years { return none }
  samples_of(earlier.date, later.date)
}

// The samples that give the layer an end as tight as each that's stated, if these dates do.
fn wholly_within(layering: Layering, dates: [Date], age: Age) -> List<Int>? {
  range = estimate_age(layering, dates, age.layer)
  match (age.youngest, range.youngest, range.oldest, age.oldest) {
    (some(low), some(above), some(below), some(high))
      if low <= above.years and below.years <= high => samples_of(above.date, below.date)
    (some(low), some(above), _, none) if low <= above.years => [above.date.sample]
    (none, _, some(below), some(high)) if below.years <= high => [below.date.sample]
    else => none
  }
}

// The sample that keeps the layer's range from sharing a year with the stated one, if any does.
fn wholly_outside(layering: Layering, dates: [Date], age: Age) -> List<Int>? {
  range = estimate_age(layering, dates, age.layer)
  match (age.youngest, range.youngest, range.oldest, age.oldest) {
    (_, some(above), _, some(high)) if high < above.years => [above.date.sample]
    (some(low), _, some(below), _) if below.years < low => [below.date.sample]
    else => none
  }
}

fn samples_of(first: Date, second: Date) -> List<Int> {
  if first.sample == second.sample { return [first.sample] }
  [min(first.sample, second.sample), max(first.sample, second.sample)]
}

// The contacts and these samples' results are enough to show the statement.
pub spec fn supports(evidence: Evidence, samples: [Int], statement: Statement) -> Bool {
  match statement {
    :order(order) => shows_order(evidence, samples, order.older, order.younger)
    :age(age) => (if age.youngest is some(low) {
      shows_at_least(evidence, samples, age.layer, low)
    }) and if age.oldest is some(high) { shows_at_most(evidence, samples, age.layer, high) }
  }
}

pub spec fn refutes(evidence: Evidence, samples: [Int], statement: Statement) -> Bool {
  match statement {
    :order(order) => shows_order(evidence, samples, order.younger, order.older)
    :age(age) => (age.youngest is some(low)
        and shows_at_most(evidence, samples, age.layer, low - 1))
      or (age.oldest is some(high) and shows_at_least(evidence, samples, age.layer, high + 1))
  }
}

spec fn shows_order(evidence: Evidence, samples: [Int], older: Layer, younger: Layer) -> Bool {
  lies_over(evidence.layering.contacts, younger, older) or any date in evidence.dates {
    samples.has(date.sample)
      and lies_over(evidence.layering.contacts, younger, date.layer)
      and shows_at_least(evidence, samples, older, date.age.oldest + 1)
  }
}

spec fn shows_at_least(evidence: Evidence, samples: [Int], layer: Layer, years: Int) -> Bool {
  any date in evidence.dates {
    samples.has(date.sample)
      and lies_over(evidence.layering.contacts, date.layer, layer)
      and date.age.youngest >= years
  }
}

spec fn shows_at_most(evidence: Evidence, samples: [Int], layer: Layer, years: Int) -> Bool {
  any date in evidence.dates {
    samples.has(date.sample)
      and lies_over(evidence.layering.contacts, layer, date.layer)
      and date.age.oldest <= years
  }
}
