import ./fixtures { a1, b1, c1, floor, new_flood, old_flood, on_day, pit, small_site }
import ./season { Terms }
import ./site { Event }

fn Trench.remove(edit self, square: Square, event: Event, day: Int = 1) {
  @dig(on_day(day), small_site, square, event.layer)
}

test "digging uncovers each layer in turn, down to bedrock" {
  var trench = Trench(small_site)
  trench.remove(b1, floor, day: 2)
  expect trench.surface[b1] is :soil(Face { level: 1, thickness_cm: 15, uncovered_on: 2, .. })

  trench.remove(b1, old_flood, day: 2)
  expect trench.surface[b1] is :bedrock
  expect trench.digs.map(dig => dig.beneath) == [some(old_flood.layer), none]
}

test "only the soil at the surface can be dug, and a refusal doesn't say what's buried" {
  var trench = Trench(small_site)
  trench.remove(a1, new_flood)
  expect trench.remove(a1, new_flood) fails :soil_removed
  expect trench.remove(a1, each(old_flood, pit)) fails :not_at_surface
  expect trench.remove(Square { column: 3, row: 0 }, floor) fails :outside_site
}

test "a team has a few digs on each field day, and can't save them up" {
  var trench = Trench(small_site)
  for event in [new_flood, floor, old_flood] { trench.remove(a1, event, day: 9) }
  expect trench.remove(b1, floor, day: 9) fails :no_digs_left

  trench.remove(b1, floor, day: 10)
  expect trench.digs_left(on_day(10)) == 2 and trench.digs_left(on_day(11)) == 0
  expect trench.remove(c1, pit, day: 11) fails :fieldwork_over
}

fn Trench.fill_tube(edit self, square: Square, event: Event, day: Int = 1) -> Int {
  @take_sample(on_day(day), small_site, square, event.layer)
}

test "removed soil can't be sampled, but the same layer in another square can" {
  var trench = Trench(small_site)
  for event in [floor, old_flood] { trench.remove(b1, event) }
  expect trench.fill_tube(b1, old_flood) fails :soil_removed
  expect trench.fill_tube(c1, old_flood) fails :not_at_surface

  trench.remove(c1, pit)
  expect trench.fill_tube(c1, old_flood) == 1
}

test "light works into a layer only from the day that it's uncovered" {
  var trench = Trench(small_site)
  expect trench.fill_tube(b1, floor) fails :no_sand
  trench.remove(b1, floor, day: 4)
  for day in [9, 10] { _ = trench.fill_tube(b1, old_flood, day) }
  expect trench.samples.map(sample => sample.has_seen_light) == [false, true]
  expect trench.fill_tube(b1, old_flood, day: 11) fails :fieldwork_over
}

test "a team runs out of tubes and of dates, and can send a tube after the fieldwork" {
  var trench = Trench(small_site)
  for number in 1..=10 { expect trench.fill_tube(a1, new_flood) == number }
  expect trench.fill_tube(a1, new_flood) fails :no_tubes_left
  expect trench.send_sample(on_day(1), each(Int.min_value(), 0, 11)) fails :no_such_sample

  for number in 1..=5 { trench.send_sample(on_day(11), number) }
  expect trench.samples[0].due_on == 14
  expect trench.send_sample(on_day(11), 6) fails :no_dates_left
}

test "a tube can't be sent twice, and is told so whether or not the team has a date left" {
  season = on_day(1, Terms { dates: each(1, 2) })
  var trench = Trench(small_site)
  number = trench.fill_tube(a1, new_flood)
  trench.send_sample(season, number)
  expect trench.send_sample(season, number) fails :already_sent
}

test "a tube can be withdrawn until its result comes back, even if that gives no age" {
  var trench = Trench(small_site)
  number = trench.fill_tube(a1, new_flood)
  if each(true, false) { trench.open_sample(on_day(1), number) }
  unsent = copy trench.samples
  trench.send_sample(on_day(1), number)
  expect trench.withdraw_sample(on_day(each(4, 5, 1_000_000)), number) fails :already_reported

  trench.withdraw_sample(on_day(each(1, 3)), number)
  expect trench.samples == unsent and trench.dates_left(on_day(3)) == 5
}

test "a withdrawal is refused for a closed season, then a missing tube, then one in hand" {
  var trench = Trench(small_site)
  expect trench.withdraw_sample(on_day(1), 1) fails :no_such_sample

  for _ in 0..2 { _ = trench.fill_tube(a1, new_flood) }
  trench.send_sample(on_day(1), 1)
  closed = Season { ..on_day(4), is_closed: true }
  expect trench.withdraw_sample(closed, each(1..=3)) fails :season_closed
  expect trench.withdraw_sample(on_day(4), each(Int.min_value(), 0, 3)) fails :no_such_sample
  expect trench.withdraw_sample(on_day(4), 2) fails :not_sent
}

test "a contact is known only once it's been dug through" {
  var trench = Trench(small_site)
  expect trench.contacts().is_empty()

  for event in [floor, old_flood] { trench.remove(b1, event) }
  expect trench.contacts() == [Contact { upper: floor.layer, lower: old_flood.layer }]

  for event in [new_flood, floor] { trench.remove(a1, event, day: 2) }
  expect trench.contacts().size == 2
}
