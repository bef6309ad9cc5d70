import ./chronology { chronology_on }
import ./fixtures { on_day, play }
import ./formation { Plan, Seed }

test "only mixed sand misleads: without it, every range holds its layer's true age" (
  plan: Plan,
  seed: Seed,
) {
  site = formation.build(plan, seed)
  truth = Map.of(site.history(), event => (event.layer, event))
  var trench = play(site, seed)
  for found in chronology_on(20, trench).contradictions {
    expect truth[found.upper.layer].inherited_years > 0
  }

  for i, sample in copy trench.samples {
    trench.set_aside(on_day(20), i + 1, truth[sample.layer()].inherited_years > 0)
  }

  settled = chronology_on(20, trench)
  expect settled.contradictions.is_empty()
  for estimate in settled.estimates {
    if estimate.youngest is some(bound) { expect bound.years <= truth[estimate.layer].age }
    if estimate.oldest is some(bound) { expect truth[estimate.layer].age <= bound.years }
  }
}
