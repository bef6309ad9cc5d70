import ./fixtures { a1, new_flood, pit }
import ./site { Event }

fn tube(event: Event, thickness_cm: Int = 20, day: Int = 1) -> Sample {
  Sample(a1, 0, Soil { event, thickness_cm }, uncovered_on: 1, day: day)
}

fn sent(take sample: Sample) -> Sample {
  sample.send(due_on: 4)
  sample
}

expect measure(1_000, 0) == AgeRange { youngest: 940, oldest: 1_060 }
expect measure(1_000, -50) == AgeRange { youngest: 890, oldest: 1_010 }
expect measure(1_000, 50) == AgeRange { youngest: 980, oldest: 1_120 }

test "a result comes on its day, and only if the tube was sent" {
  expect tube(new_flood).report(99) is none
  expect sent(tube(new_flood)).report(3) is none
  expect sent(tube(new_flood)).report(each(4, 5))
    == :dated(AgeRange { youngest: 940, oldest: 1_060 })
}

test "backfill dates older than its pit" {
  expect sent(tube(pit)).report(4) is some(:dated(range)) and range.youngest > pit.age
}

test "light gets through a thin layer, or one that has lain open" {
  expect tube(new_flood, 3).has_seen_light and not tube(new_flood, 4).has_seen_light
  expect tube(new_flood, 9, day: 4).has_seen_light
    and not tube(new_flood, 10, day: 4).has_seen_light
  expect sent(tube(new_flood, 3)).report(4) == :exposed_to_light
}

test "opening a tube shows its grains, and ruins it" {
  (event, grains) = each((new_flood, Grains.clean), (pit, Grains.mixed))
  var sample = tube(event)
  sample.open()
  expect sample.grains == grains
  expect sent(sample).report(4) == :exposed_to_light
}

test "a tube is sealed or opened in hand, and sent from then on unless it's withdrawn" {
  var sample = tube(new_flood)
  in_hand = each(TubeState.sealed, TubeState.opened)
  if in_hand is :opened { sample.open() }
  expect sample.state() == in_hand

  sample.send(due_on: 4)
  expect sample.state() is :sent

  sample.withdraw(day: 3)
  expect sample.state() == in_hand
}

test "the laboratory keeps a tube" {
  var sample = sent(tube(new_flood))
  expect sample.open() fails :already_sent
}
