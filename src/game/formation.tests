test "in every square, deeper soil is older" (plan: Plan, seed: Seed) {
  site = build(plan, seed)
  expect site.stacks.size == plan.columns * plan.rows
  for _, stack in site.stacks {
    expect stack.all(soil => soil.thickness_cm > 0)
    for i in 1..stack.size { expect stack[i - 1].event.age < stack[i].event.age }
  }
}

test "a history lists each layer once, oldest first" (plan: Plan, seed: Seed) {
  history = build(plan, seed).history()
  expect 1 <= history.size <= plan.events
  expect Set.of(history.map(event => event.layer)).size == history.size
  for i in 1..history.size { expect history[i - 1].age > history[i].age }
}

test "a seed decides its site" {
  expect build(Plan {}, 7) == build(Plan {}, 7)
  expect build(Plan {}, 7) != build(Plan {}, 8)
}

// Each bit that made no difference would halve the search for a season's seed.
test "each of a seed's 63 bits changes its history" (seed: Seed) {
  history = build(Plan {}, seed).history()
  for bit in 0..63 {
    expect Seed.of(seed ^ (1 << bit)) is some(other) and build(Plan {}, other).history() != history
  }
}

test "a usual site has enough to argue over, and its layers' numbers don't give their order" {
  history = build(Plan {}, each(0..200)).history()
  numbers = history.map(event => Int(event.layer))
  expect history.size >= 8
  expect not numbers.is_sorted() and not numbers.reversed().is_sorted()
}

test "blown sand is always clean, flood sand is mixed 3 times in 10, and backfill 9" {
  events = List.filled_by(1_000, seed => build(Plan {}, seed)).flat_map(site => site.history())
  (material, low, high) =
    each((Material.blown_sand, 0, 0), (Material.flood_sand, 27, 33), (Material.backfill, 87, 93))
  layers = events.filter(event => event.material == material)
  mixed = layers.count(event => event.inherited_years > 0)
  expect low <= (mixed * 100).ceil_div(layers.size) <= high
}

fn after_cut(depth_cm: Int) -> List<Int> {
  event = Event { layer: Layer(100), material: :clay, age: 500 }
  var stack = [5, 10].map(thickness_cm => Soil { event, thickness_cm })
  cut(edit stack, depth_cm)
  stack.map(soil => soil.thickness_cm)
}

test "a pit removes soil from the top down" {
  expect after_cut(2) == [3, 10]
  expect after_cut(5) == [10]
  expect after_cut(9) == [6]
  expect after_cut(each(15, 30)).is_empty()
}
