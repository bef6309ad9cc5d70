// Proves that a chronology, and a finding's standing and verdict, hold of every possible history
// that fits the evidence. Nothing calls this code.
import ./chronology { chronology_on, combine }
import ./evidence { Date, Evidence, evidence_on }
import ./finding { Finding }
import ./finding_verdict { AssessedFinding, assess_finding }
import ./layering { Contact }
import ./possible_history { age_of, are_ages_of, fits_contacts, lower_is_older }
import ./site { Event, Layer, Site }
import ./square { Square }
import ./standing { judge }
import ./trench { Trench }

// Take any ages for the layers that agree with the evidence. We never rule one of them out, or call
// that evidence contradictory.
pub proof fn keeps_every_possible_history(
  contacts: [Contact],
  dates: [Date],
  layers: [Layer],
  ages: Map<Layer, Int>,
) {
  require fits_contacts(ages, contacts)
  require every date in dates { date.age.holds(age_of(ages, date.layer)) }

  claim combine(Evidence(contacts, dates), layers).contradictions.is_empty()
  claim every estimate in combine(Evidence(contacts, dates), layers).estimates {
    (if estimate.youngest is some(bound) { bound.years <= age_of(ages, estimate.layer) })
      and if estimate.oldest is some(bound) { age_of(ages, estimate.layer) <= bound.years }
  }

  lower_is_older(ages, contacts)
}

pub proof fn supported_is_true(finding: Finding, day: Int, trench: Trench, ages: Map<Layer, Int>) {
  require fits_contacts(ages, trench.contacts())
  require every date in evidence_on(day, trench).dates {
    if finding.samples.has(date.sample) { date.age.holds(age_of(ages, date.layer)) }
  }

  claim if judge(finding, evidence_on(day, trench)).standing is :supported {
    finding.statement.is_true_of(ages)
  }

  lower_is_older(ages, trench.contacts())
}

pub proof fn refuted_is_false(finding: Finding, day: Int, trench: Trench, ages: Map<Layer, Int>) {
  require every layer: Layer {
    if finding.names(layer) { trench.has_found(layer) }
  }

  require fits_contacts(ages, trench.contacts())
  require every range in chronology_on(day, trench).estimates {
    (if range.youngest is some(bound) { bound.years <= age_of(ages, range.layer) })
      and if range.oldest is some(bound) { age_of(ages, range.layer) <= bound.years }
  }

  claim if judge(finding, evidence_on(day, trench)).standing is :refuted {
    not finding.statement.is_true_of(ages)
  }

  lower_is_older(ages, trench.contacts())
}

// `events` is the site's true history, and `ages` has their ages.
pub proof fn misled_names_mixed_sand(
  finding: Finding,
  day: Int,
  trench: Trench,
  site: Site,
  events: Map<Layer, Event>,
  ages: Map<Layer, Int>,
  found: AssessedFinding,
) {
  require are_ages_of(events, ages) and fits_contacts(ages, trench.contacts())
  require every sample in trench.samples { sample.is_from(site) }
  require every square: Square, level: Int {
    if site.soil(square, level) is some(soil) { events.get(soil.event.layer) == soil.event }
  }

  require found == assess_finding(finding, judge(finding, evidence_on(day, trench)), trench, events)

  claim (found.verdict is :misled) == not found.misled_by.is_empty()
  claim every number in found.misled_by {
    finding.samples.has(number)
      and trench.samples.get(number - 1) is some(sample)
      and site.soil(sample.square, sample.level) is some(soil)
      and soil.event.inherited_years > 0
  }

  // Looking a tube's layer up in the history finds the event that left its soil.
  prove every sample in trench.samples {
    site.soil(sample.square, sample.level) is some(soil)
      and events.get(sample.layer()) == soil.event
  }

  prove every date in evidence_on(day, trench).dates {
    trench.samples.get(date.sample - 1) is some(sample)
      and not sample.has_seen_light
      and sample.layer() == date.layer
      and events.get(date.layer) is some(event)
      and date.age.holds(event.age + event.inherited_years)
  }

  lower_is_older(ages, trench.contacts())
}
