// Proves that a finding's standing can be trusted. A history here is any ages for the layers.
// Nothing calls this code.
import ./chronology { age_of }
import ./evidence { chronology_on, evidence_on }
import ./finding { Finding, Statement }
import ./layering { Contact, is_chain, lies_over }
import ./site { Layer }
import ./standing { judge }
import ./trench { Trench }

spec fn fits_contacts(ages: Map<Layer, Int>, contacts: [Contact]) -> Bool {
  every contact in contacts { age_of(ages, contact.upper) < age_of(ages, contact.lower) }
}

pub proof fn supported_is_true(finding: Finding, day: Int, trench: Trench, ages: Map<Layer, Int>) {
  require fits_contacts(ages, trench.contacts())
  require every date in evidence_on(day, trench).dates {
    if finding.samples.has(date.sample) { date.age.holds(age_of(ages, date.layer)) }
  }

  claim if judge(finding, evidence_on(day, trench)).standing is :supported {
    finding.statement.is_true_of(ages)
  }

  lower_is_older(ages, trench.contacts())
}

pub proof fn refuted_is_false(finding: Finding, day: Int, trench: Trench, ages: Map<Layer, Int>) {
  require every layer: Layer {
    if finding.names(layer) { trench.has_found(layer) }
  }

  require fits_contacts(ages, trench.contacts())
  require every range in chronology_on(day, trench).estimates {
    (if range.youngest is some(bound) { bound.years <= age_of(ages, range.layer) })
      and if range.oldest is some(bound) { age_of(ages, range.layer) <= bound.years }
  }

  claim if judge(finding, evidence_on(day, trench)).standing is :refuted {
    not finding.statement.is_true_of(ages)
  }

  lower_is_older(ages, trench.contacts())
}

proof fn lower_is_older(ages: Map<Layer, Int>, contacts: [Contact]) {
  require fits_contacts(ages, contacts)

  claim every top: Layer, bottom: Layer {
    if lies_over(contacts, top, bottom) {
      top == bottom or age_of(ages, top) < age_of(ages, bottom)
    }
  }

  prove every chain: List<Layer>, top: Layer, bottom: Layer {
    if is_chain(contacts, chain, top, bottom) {
      top == bottom or age_of(ages, top) < age_of(ages, bottom)
    }
  } by {
    older_at_end(ages, contacts, chain, top, bottom)
  }
}

proof fn older_at_end(
  ages: Map<Layer, Int>,
  contacts: [Contact],
  chain: [Layer],
  top: Layer,
  bottom: Layer,
) {
  require fits_contacts(ages, contacts)

  claim if is_chain(contacts, chain, top, bottom) {
    top == bottom or age_of(ages, top) < age_of(ages, bottom)
  }

  if chain.size > 1 {
    older_at_end(ages, contacts, chain[..chain.size - 1], top, chain[chain.size - 2])
  }
}
