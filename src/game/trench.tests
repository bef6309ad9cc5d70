import ./fixtures { a1, b1, c1, floor, new_flood, old_flood, on_day, pit, small_site }
import ./site { Event }

fn Trench.remove(edit self, square: Square, event: Event, day: Int = 1) {
  @dig(on_day(day), small_site, square, event.layer)
}

test "digging uncovers each layer in turn, down to bedrock" {
  var trench = Trench(small_site)
  trench.remove(b1, floor, day: 2)
  expect trench.surface[b1] is :soil(Face { level: 1, thickness_cm: 15, uncovered_on: 2, .. })

  trench.remove(b1, old_flood, day: 2)
  expect trench.surface[b1] is :bedrock
  expect trench.digs.map(dig => dig.beneath) == [some(old_flood.layer), none]
}

test "only the soil at the surface can be dug, and a refusal doesn't say what's buried" {
  var trench = Trench(small_site)
  trench.remove(a1, new_flood)
  expect trench.remove(a1, new_flood) fails :soil_removed
  expect trench.remove(a1, each(old_flood, pit)) fails :not_at_surface
  expect trench.remove(Square { column: 3, row: 0 }, floor) fails :outside_site
}

test "a team has a few digs on each field day, and can't save them up" {
  var trench = Trench(small_site)
  for event in [new_flood, floor, old_flood] { trench.remove(a1, event, day: 9) }
  expect trench.remove(b1, floor, day: 9) fails :no_digs_left

  trench.remove(b1, floor, day: 10)
  expect trench.digs_left(on_day(10)) == 2 and trench.digs_left(on_day(11)) == 0
  expect trench.remove(c1, pit, day: 11) fails :fieldwork_over
}
