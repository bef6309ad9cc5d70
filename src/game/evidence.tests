import random
import ./fixtures { on_day }
import ./formation { Plan, Seed }
import ./season { Terms }
import ./site { Site }

const generous = Terms { field_days: 100, digs_per_day: 50, tubes: 100, dates: 100 }

// Digs a few squares at random, ten times a day, and dates about half of the sand on the way.
fn play(site: Site, seed: Seed) -> Trench {
  var trench = Trench(site), rng = random.new(seed)
  squares = rng.sample(trench.surface.keys(), 8)
  for step in 0..50 {
    season = on_day(1 + step / 10, generous)
    square = squares[rng.below(squares.size)]
    face = trench.surface[square].face() else continue
    if face.material.has_sand and rng.chance(0.5) {
      number = trench.take_sample(season, site, square, face.layer)
      trench.send_sample(season, number)
    }

    trench.dig(season, site, square, face.layer)
  }

  trench
}

test "only mixed sand misleads: without it, every range holds its layer's true age" (
  plan: Plan,
  seed: Seed,
) {
  site = formation.build(plan, seed)
  truth = Map.of(site.history(), event => (event.layer, event))
  var trench = play(site, seed)
  for found in chronology_on(20, trench).contradictions {
    expect truth[found.upper.layer].inherited_years > 0
  }

  for i, sample in copy trench.samples {
    trench.set_aside(on_day(20), i + 1, truth[sample.layer()].inherited_years > 0)
  }

  settled = chronology_on(20, trench)
  expect settled.contradictions.is_empty()
  for estimate in settled.estimates {
    if estimate.youngest is some(bound) { expect bound.years <= truth[estimate.layer].age }
    if estimate.oldest is some(bound) { expect truth[estimate.layer].age <= bound.years }
  }
}
