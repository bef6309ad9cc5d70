import ./sample { AgeRange }

fn dates_of(rows: [(Int, Int, Int)]) -> List<Date> {
  List.filled_by(rows.size, i => {
    (layer, youngest, oldest) = rows[i]
    Date { sample: i + 1, layer: Layer(layer), age: AgeRange { youngest, oldest } }
  })
}

const layer_count = 6

fn combined(contacts: [(Int, Int)], dates: [(Int, Int, Int)]) -> Chronology {
  dug = contacts.map(((upper, lower)) => Contact { upper: Layer(upper), lower: Layer(lower) })
  combine(Evidence(dug, dates_of(dates)), List.filled_by(layer_count, i => Layer(i)))
}

fn Chronology.range(self, layer: Int) -> (Int?, Int?) {
  (@estimates[layer].youngest?.years, @estimates[layer].oldest?.years)
}

const stack = [(0, 1), (1, 2), (2, 3)]

test "a floor is dated by the sand above and below it" {
  found = combined(stack, [(0, 900, 1_100), (2, 1_900, 2_100)])
  expect found.range(1) == (some(900), some(2_100))
  expect found.range(3) == (some(1_900), none)
  expect found.range(4) == (none, none)
}

test "ranges that overlap narrow each other, but only once a contact joins them" {
  dates = [(0, 1_000, 1_200), (1, 900, 1_100)]
  expect combined([], dates).range(0) == (some(1_000), some(1_200))
  expect combined(stack, dates).range(each(0, 1)) == (some(1_000), some(1_100))
}

test "ranges that only touch contradict each other if one lies above the other" {
  found = combined(stack, [(0, 1_000, 1_200), (each(1..=3), 800, 1_000)])
  expect found.contradictions.size == 1 and found.range(0) == (none, none)
}

test "ranges may touch in one layer, in layers that lie apart, or if the lower is the older" {
  found = combined(stack, [(0, 1_000, 1_200), (0, 800, 1_000), (4, 800, 1_000), (1, 1_200, 1_300)])
  expect found.contradictions.is_empty() and found.range(0) == (some(1_000), some(1_000))
}

test "ranges that share two years don't contradict each other, however many layers lie between" {
  found = combined(stack, [(0, 1_000, 1_200), (3, 800, 1_001)])
  expect found.contradictions.is_empty() and found.range(each(0..=3)) == (some(1_000), some(1_001))
}

test "a contradiction names every layer between its dates, and neither date narrows a range" {
  found = combined(stack, [(0, 400, 500), (1, 3_000, 3_300), (3, 1_900, 2_100)])
  expect found.contradictions is [only]
    and (only.upper.sample, only.lower.sample) == (2, 3)
    and only.layers == [Layer(1), Layer(2), Layer(3)]
  expect found.range(each(1..=3)) == (some(400), none)
}

test "two dates of one layer can contradict each other" {
  found = combined([], [(0, 900, 1_000), (0, 1_001, 1_100)])
  expect found.contradictions is [only] and only.layers == [Layer(0)]
}

// A plain model. It passes limits across single contacts until nothing changes. Each layer is at
// least `gap` older than the one on it.
const unlimited = 1_000

fn relaxed(contacts: [(Int, Int)], dates: [(Int, Int, Int)], gap: Int = 0) -> List<(Int, Int)> {
  var ranges = List.filled(layer_count, (-unlimited, unlimited))
  for (layer, youngest, oldest) in dates {
    ranges[layer] = (max(ranges[layer].0, youngest), min(ranges[layer].1, oldest))
  }

  for _ in 0..layer_count {
    for (upper, lower) in contacts {
      if upper == lower { continue }
      ranges[lower].0 = max(ranges[lower].0, ranges[upper].0 + gap)
      ranges[upper].1 = min(ranges[upper].1, ranges[lower].1 - gap)
    }
  }

  ranges
}

// Any number of layers can form within a year, so this splits each year into a step for each.
fn is_possible(contacts: [(Int, Int)], dates: [(Int, Int, Int)]) -> Bool {
  in_steps = dates.map(((layer, start, end)) => (layer, start * layer_count, end * layer_count))
  relaxed(contacts, in_steps, gap: 1).all(((youngest, oldest)) => youngest <= oldest)
}

type Index = Int where 0 <= it < layer_count
type Small = Int where 0 <= it <= 20

test "it agrees with the plain model" (
  pairs: List<(Index, Index)>,
  results: List<(Index, Small, Small)>,
) {
  contacts = pairs.map(((a, b)) => (Int(min(a, b)), Int(max(a, b))))
  dates = results.map(((layer, start, width)) => (Int(layer), Int(start), Int(start + width)))
  found = combined(contacts, dates)
  expect found.contradictions.is_empty() == is_possible(contacts, dates)

  trusted = dates.filter(date => dates.all(other => is_possible(contacts, [date, other])))
  for layer, expected in relaxed(contacts, trusted) {
    (youngest, oldest) = found.range(layer)
    expect (youngest else -unlimited, oldest else unlimited) == expected
    expect expected.0 <= expected.1
  }
}
