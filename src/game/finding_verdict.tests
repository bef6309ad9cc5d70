import random
import ./finding { Age }
import ./fixtures { draw_finding, new_flood, play, small_site }
import ./formation { Plan, Seed }
import ./site { by_layer }

fn stating(findings: [Finding]) -> Proposal {
  Proposal { oldest_first: [new_flood.layer], argument: "It looks that way.", findings }
}

test "an age is true up to and including each of its ends" {
  (youngest, oldest, expected) = each(
    (1_000, 1_000, FindingVerdict.lucky),
    (1_001, 2_000, FindingVerdict.wrong),
    (0, 999, FindingVerdict.wrong),
  )
  finding = Finding { statement: :age(Age { layer: new_flood.layer, youngest, oldest }) }
  found = assess_findings(stating([finding]), 1, Trench(small_site), by_layer(small_site.history()))
  expect found[0].verdict == expected
}

test "on a real site, only mixed sand supports what's false, or refutes what's true" (
  plan: Plan,
  seed: Seed,
) {
  site = formation.build(plan, seed)
  (trench, history) = (play(site, seed), site.history())
  mixed = history.filter(event => event.inherited_years > 0).map(event => event.layer)
  var rng = random.new(seed)
  proposal = stating(List.filled_by(100, _ => draw_finding(trench, edit rng)))
  for found in assess_findings(proposal, 20, trench, by_layer(history)) {
    Judgment { standing, rests_on, .. } = found.judgment
    too_old = rests_on.filter(number => mixed.has(trench.samples[number - 1].layer()))
    if standing is :refuted and too_old.is_empty() { expect found.verdict is :wrong }
    expect (found.verdict is :misled) == not found.misled_by.is_empty()
    if found.verdict is :misled {
      expect found.misled_by == too_old and too_old.all(number => found.finding.samples.has(number))
    }
  }
}
