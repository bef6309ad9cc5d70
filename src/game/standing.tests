import random { Rng }
import ./chronology { Bound, Chronology, Estimate, chronology_on }
import ./evidence { evidence_on }
import ./fixtures { draw_finding, on_day, play }
import ./formation { Plan, Seed }
import ./layering { Contact }
import ./sample { AgeRange }
import ./trench { Trench }

// Layer 1 lies on 2, and 3 lies apart. Each row is a sample's layer and range, from number 1.
fn dated(rows: [(Int, Int, Int)]) -> Evidence {
  dates = List.filled_by(rows.size, i => {
    (layer, youngest, oldest) = rows[i]
    Date { sample: i + 1, layer: Layer(layer), age: AgeRange { youngest, oldest } }
  })

  Evidence([Contact { upper: Layer(1), lower: Layer(2) }], dates)
}

fn order(older: Int, younger: Int, samples: [Int]) -> Finding {
  Finding { statement: :order(Sequence { older: Layer(older), younger: Layer(younger) }), samples }
}

fn age(layer: Int, youngest: Int, oldest: Int, samples: [Int]) -> Finding {
  Finding { statement: :age(Age { layer: Layer(layer), youngest, oldest }), samples }
}

const unsupported = Judgment { standing: :unsupported }

fn supported(rests_on: [Int]) -> Judgment { Judgment { standing: :supported, rests_on } }

fn refuted(rests_on: [Int]) -> Judgment { Judgment { standing: :refuted, rests_on } }

test "ranges a year apart show an order, and ranges that only touch don't" {
  apart = dated([(3, 900, 999), (1, 1_000, 1_100)])
  expect judge(order(2, 3, [2, 1]), apart) == supported([1, 2])
  expect judge(order(2, 3, [2]), apart) == unsupported
  expect judge(order(3, 2, []), apart) == refuted([1, 2])

  touching = dated([(3, 900, 1_000), (1, 1_000, 1_100)])
  expect judge(order(2, 3, [1, 2]), touching) == unsupported
  expect judge(order(3, 2, [1, 2]), touching) == unsupported
}

test "contacts decide an order before samples do" {
  evidence = dated([(1, 900, 1_000), (2, 1_900, 2_000)])
  through: List<Layer> = [Layer(1), Layer(2)]
  expect judge(order(2, 1, [1, 2]), evidence) == Judgment { standing: :supported, through }
  expect judge(order(1, 2, [1, 2]), evidence) == Judgment { standing: :refuted, through }
}

test "an age's ends are inclusive, and a sample that gives both is listed once" {
  evidence = dated([(1, 900, 1_000)])
  expect judge(age(1, 900, 1_000, [1]), evidence) == supported([1])
  for (youngest, oldest) in [(901, 1_000), (900, 999), (0, 900), (1_000, 2_000)] {
    expect judge(age(1, youngest, oldest, [1]), evidence) == unsupported
  }

  expect judge(age(1, 0, 899, []), evidence) == refuted([1])
  expect judge(age(1, 1_001, 2_000, []), evidence) == refuted([1])
}

test "of two samples that give the same end, the lower number is taken, however they're cited" {
  evidence = dated([(2, 900, 1_000), (1, 900, 1_000), (1, 900, 1_000)])
  expect judge(age(1, 900, 1_000, [3, 2]), evidence) == supported([2])
  expect judge(age(1, 900, 1_000, [3, 2, 1]), evidence) == supported([1, 2])
  expect judge(age(1, 0, 1, [3]), evidence) == refuted([2])
}

// A plain model. It gets the cited ranges by setting every other tube aside, and asking again.
fn cited_chronology(finding: Finding, day: Int, trench: Trench) -> Chronology {
  contradictions = chronology_on(day, trench).contradictions
  var cited = copy trench
  for number in 1..=trench.samples.size {
    is_disputed = contradictions.any(it => it.upper.sample == number or it.lower.sample == number)
    if is_disputed or not finding.samples.has(number) { cited.set_aside(on_day(day), number, true) }
  }

  chronology_on(day, cited)
}

// An end that nothing limits is beyond any year that can be stated.
data End { years: Int, sample: Int = 0 }

fn end_of(bound: Bound?, unlimited: Int) -> End {
  bound.map(it => End { years: it.years, sample: it.date.sample }) else End { years: unlimited }
}

fn ends(found: Chronology, layer: Layer) -> (End, End) {
  range = found.estimates.first_where(it => it.layer == layer) else panic("it was uncovered")
  (end_of(range.youngest, -1), end_of(range.oldest, 1_000_000))
}

fn lies_above(trench: Trench, top: Layer, bottom: Layer) -> Bool {
  var reached = Set.of([top])
  for _ in trench.digs {
    for dig in trench.digs {
      if reached.has(dig.removed.layer) and dig.beneath is some(lower) { reached.add(lower) }
    }
  }

  reached.has(bottom)
}

fn modeled(finding: Finding, day: Int, trench: Trench) -> (Standing, List<End>) {
  (cited, full) = (cited_chronology(finding, day, trench), chronology_on(day, trench))
  match finding.statement {
    :order(Sequence { older, younger }) => {
      if lies_above(trench, younger, older) { return (:supported, []) }
      if lies_above(trench, older, younger) { return (:refuted, []) }
      (earlier, later) = (ends(cited, older).0, ends(cited, younger).1)
      if earlier.years > later.years { return (:supported, [earlier, later]) }
      (first, second) = (ends(full, younger).0, ends(full, older).1)
      if first.years > second.years { return (:refuted, [first, second]) }
    }
    :age(Age { layer, youngest, oldest }) => {
      (low, high) = (Int(youngest else 0), Int(oldest else 100_000))
      var stated = List<(End, Bool)>()
      (above, below) = ends(cited, layer)
      if youngest is not none { stated.push((above, above.years >= low)) }
      if oldest is not none { stated.push((below, below.years <= high)) }
      if stated.all(it => it.1) { return (:supported, stated.map(it => it.0)) }
      (start, end) = ends(full, layer)
      if start.years > high { return (:refuted, [start]) }
      if end.years < low { return (:refuted, [end]) }
    }
  }

  (:unsupported, [])
}

test "it agrees with the plain model" (plan: Plan, seed: Seed) {
  var trench = play(formation.build(plan, seed), seed), rng = random.new(seed)
  day = rng.between(5, 9)
  for number in 1..=trench.samples.size { trench.set_aside(on_day(day), number, rng.chance(0.2)) }

  evidence = evidence_on(day, trench)
  for _ in 0..20 {
    finding = draw_finding(trench, edit rng)
    Judgment { standing, through, rests_on } = judge(finding, evidence)
    (expected, deciding) = modeled(finding, day, trench)
    expect standing == expected
    expect rests_on == Set.of(deciding.map(end => end.sample)).keys().sorted()
    expect through.is_empty() == (standing is :unsupported or not rests_on.is_empty())
    if finding.statement is :order(Sequence { older, younger }) and not through.is_empty() {
      expect (through[0], through[through.size - 1])
        == if standing is :supported { (younger, older) } else { (older, younger) }
    }

    for i in 1..through.size {
      expect trench.contacts().has(Contact { upper: through[i - 1], lower: through[i] })
    }
  }
}
