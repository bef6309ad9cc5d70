// A small site for tests, seen from the side. The pit in C1 has cut through the floor.
//
//          A1             B1             C1
//     500 flood
//     200 floor      200 floor      400 backfill
//     300 flood      300 flood      300 flood
import ./season { Season, Terms }
import ./site { Event, Layer, Site, Soil }
import ./square { Square }

pub const a1 = Square { column: 0, row: 0 }
pub const b1 = Square { column: 1, row: 0 }
pub const c1 = Square { column: 2, row: 0 }

pub const old_flood = Event { layer: Layer(300), material: :flood_sand, age: 3_000 }
pub const floor = Event { layer: Layer(200), material: :clay, age: 2_500 }
pub const pit = Event { layer: Layer(400), material: :backfill, age: 2_000, inherited_years: 2_000 }
pub const new_flood = Event { layer: Layer(500), material: :flood_sand, age: 1_000 }

fn soil(event: Event, thickness_cm: Int) -> Soil { Soil { event, thickness_cm } }

pub const small_site = Site {
  stacks: Map.of_pairs([
    (a1, [soil(new_flood, 10), soil(floor, 8), soil(old_flood, 20)]),
    (b1, [soil(floor, 8), soil(old_flood, 15)]),
    (c1, [soil(pit, 25), soil(old_flood, 3)]),
  ]),
}

pub fn on_day(day: Int, terms: Terms = Terms {}) -> Season {
  Season { instructor: "ida", name: "Spring", terms, day }
}
