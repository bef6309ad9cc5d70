import ./fixtures { a1, floor, new_flood, old_flood, on_day, pit, small_site }
import ./site { Event }

fn draft_of(events: [Event]) -> Draft {
  Draft { oldest_first: events.map(event => event.layer), argument: "It looks that way." }
}

fn proposing(events: [Event]) -> Proposal { draft_of(events).accepted_as(1, "ann") }

test "a proposal lists only layers that the team has uncovered, once each" {
  (season, trench) = (on_day(1), Trench(small_site))
  draft_of([floor, pit]).check_allowed(season, trench)
  expect draft_of([old_flood, floor]).check_allowed(season, trench) fails :unknown_layer
  expect draft_of([floor, pit, floor]).check_allowed(season, trench) fails :repeated_layer
}

test "a wrong order is pointed out only where the team's own digging shows it" {
  var trench = Trench(small_site)
  for event in [new_flood, floor] { trench.dig(on_day(1), small_site, a1, event.layer) }
  expect proposing([pit, old_flood, floor, new_flood]).against_layering(trench).is_empty()
  expect proposing([new_flood, old_flood]).against_layering(trench) is [chain]
    and chain == [new_flood.layer, floor.layer, old_flood.layer]
}

test "a proposal that was saved without a revision or an author is the first, and is nobody's" {
  saved = Proposal { oldest_first: [floor.layer], argument: "It looks that way." }
  expect next_revision(saved, each("ann", ""), none) fails :proposal_changed
  expect next_revision(saved, "ann", replaces: 1) == 2
}
