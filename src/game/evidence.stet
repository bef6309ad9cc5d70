// What a team can conclude from its own trench. Nothing here is given the site.
import ./chronology { Chronology, Date }
import ./site { Layer }
import ./trench { Trench }

pub fn chronology_on(day: Int, trench: Trench) -> Chronology {
  claim result.follows_from(trench.contacts(), dates_on(day, trench))

  // It lists each layer that the team has uncovered once, and no other.
  claim result.estimates.all_distinct(estimate => estimate.layer)
  claim every layer: Layer {
    result.estimates.any(estimate => estimate.layer == layer) == trench.has_found(layer)
  }

  chronology.combine(trench.contacts(), dates_on(day, trench), trench.layers().keys())
}

// The results that have come back, apart from those that the team has set aside.
fn dates_on(day: Int, trench: Trench) -> List<Date> {
  claim every date: Date { result.has(date) == is_in_use(date, day, trench) }

  var dates = List<Date>()
  for i, sample in trench.samples {
    if not sample.is_set_aside and sample.report(day) is some(:dated(age)) {
      dates.push(Date { sample: i + 1, layer: sample.layer(), age })
    }
  }

  dates
}

spec fn is_in_use(date: Date, day: Int, trench: Trench) -> Bool {
  trench.samples.get(date.sample - 1) is some(sample)
    and not sample.is_set_aside
    and sample.layer() == date.layer
    and sample.report(day) is some(:dated(age))
    and age == date.age
}
