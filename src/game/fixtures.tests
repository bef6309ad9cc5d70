// A small site for tests, seen from the side. The pit in C1 has cut through the floor.
//
//          A1             B1             C1
//     500 flood
//     200 floor      200 floor      400 backfill
//     300 flood      300 flood      300 flood
import random { Rng }
import ./finding { Age, Finding, Sequence, Statement }
import ./formation { Seed }
import ./season { Season, Terms }
import ./site { Event, Layer, Site, Soil }
import ./square { Square }
import ./trench { Trench }

pub const a1 = Square { column: 0, row: 0 }
pub const b1 = Square { column: 1, row: 0 }
pub const c1 = Square { column: 2, row: 0 }

pub const old_flood = Event { layer: Layer(300), material: :flood_sand, age: 3_000 }
pub const floor = Event { layer: Layer(200), material: :clay, age: 2_500 }
pub const pit = Event { layer: Layer(400), material: :backfill, age: 2_000, inherited_years: 2_000 }
pub const new_flood = Event { layer: Layer(500), material: :flood_sand, age: 1_000 }

fn soil(event: Event, thickness_cm: Int) -> Soil { Soil { event, thickness_cm } }

pub const small_site = Site {
  stacks: Map.of_pairs([
    (a1, [soil(new_flood, 10), soil(floor, 8), soil(old_flood, 20)]),
    (b1, [soil(floor, 8), soil(old_flood, 15)]),
    (c1, [soil(pit, 25), soil(old_flood, 3)]),
  ]),
}

pub fn on_day(day: Int, terms: Terms = Terms {}) -> Season {
  Season { instructor: "ida", name: "Spring", terms, day }
}

const generous = Terms { field_days: 100, digs_per_day: 50, tubes: 100, dates: 100 }

// Digs a few squares at random, ten times a day, and dates about half of the sand on the way.
pub fn play(site: Site, seed: Seed) -> Trench {
  var trench = Trench(site), rng = random.new(seed)
  squares = rng.sample(trench.surface.keys(), 8)
  for step in 0..50 {
    season = on_day(1 + step / 10, generous)
    square = squares[rng.below(squares.size)]
    face = trench.surface[square].face() else continue
    if face.material.has_sand and rng.chance(0.5) {
      number = trench.take_sample(season, site, square, face.layer)
      trench.send_sample(season, number)
    }

    trench.dig(season, site, square, face.layer)
  }

  trench
}

// A year that's at or beside an end of one of the trench's results, where it has any.
fn draw_year(trench: Trench, edit rng: Rng) -> Int {
  some(:dated(range)) = rng.choice(trench.samples)?.report(100) else return rng.between(0, 10_000)
  (if rng.chance(0.5) { range.youngest } else { range.oldest }) + rng.between(-1, 1)
}

pub fn draw_finding(trench: Trench, edit rng: Rng) -> Finding {
  layers = rng.sample(trench.layers().keys(), 2)
  (layer, year, other) = (layers[0], draw_year(trench, edit rng), draw_year(trench, edit rng))
  statement: Statement = match rng.below(6) {
    0..=2 if layers.size == 2 => :order(Sequence { older: layer, younger: layers[1] })
    3 => :age(Age { layer, youngest: year, oldest: none })
    4 => :age(Age { layer, youngest: none, oldest: year })
    else => :age(Age { layer, youngest: min(year, other), oldest: max(year, other) })
  }

  numbers = List.filled_by(trench.samples.size, i => i + 1)
  Finding { statement, samples: rng.sample(numbers, rng.between(0, 10)) }
}
