import ./fixtures { a1, c1, new_flood, on_day, pit, small_site }
import ./season { Terms }
import ./trench { Trench }

type TubeMove = open | send | withdraw | set_aside | wait_a_day

test "whatever is done with a tube, its verdict changes only if it's opened" (
  moves: List<TubeMove>,
) {
  // By day 12, light has gone through both layers.
  (square, event, day, as_taken) = each(
    (a1, new_flood, 1, "sound"),
    (c1, pit, 1, "dates_too_old"),
    (a1, new_flood, 12, "exposed_to_light"),
    (c1, pit, 12, "exposed_to_light"),
  )

  var season = on_day(day, Terms { field_days: 12, dates: 1, lab_days: 2 })
  var trench = Trench(small_site), was_opened = false
  number = trench.take_sample(season, small_site, square, event.layer)
  for move in moves {
    match move {
      :open => trench.open_sample(season, number)
      :send => trench.send_sample(season, number)
      :withdraw => trench.withdraw_sample(season, number)
      :set_aside => trench.set_aside(season, number, true)
      :wait_a_day => season.begin_day(season.day + 1)
    } catch _ {
      continue
    }

    if move is :open { was_opened = true }
    once_opened = if trench.dates_left(season) == 0 { "exposed_to_light" } else { "opened" }
    expect assess_tube(trench.samples[0], event).name
      == if was_opened { once_opened } else { as_taken }
  }
}
