// What a team can conclude from its own trench. Nothing here is given the site.
import ./chronology { Chronology, Date }
import ./layering { Layering }
import ./sample { Sample }
import ./site { Layer }
import ./trench { Trench }

pub fn chronology_on(day: Int, trench: Trench) -> Chronology {
  claim result.follows_from(trench.contacts(), dates_on(day, trench))

  // It lists each layer that the team has uncovered once, and no other.
  claim result.estimates.all_distinct(estimate => estimate.layer)
  claim every layer: Layer {
    result.estimates.any(estimate => estimate.layer == layer) == trench.has_found(layer)
  }

  chronology.combine(trench.contacts(), dates_on(day, trench), trench.layers().keys())
}

// What a team's chronology is made from. `dates` has the results that count, in number order.
pub data Evidence { layering: Layering, dates: List<Date> }

pub fn evidence_on(day: Int, trench: Trench) -> Evidence {
  claim result.layering.contacts == trench.contacts()
  claim every date: Date {
    result.dates.has(date)
      == (is_in_use(date, day, trench)
        and not chronology.is_disputed(trench.contacts(), dates_on(day, trench), date))
  }

  layering = Layering(trench.contacts())
  dates = chronology.undisputed_dates(layering, dates_on(day, trench))
  Evidence { layering, dates }
}

// The results that have come back, apart from those that the team has set aside.
fn dates_on(day: Int, trench: Trench) -> List<Date> {
  claim every date: Date { result.has(date) == is_in_use(date, day, trench) }

  by_sample = List.filled_by(trench.samples.size, i => date_from(trench.samples[i], i + 1, day))
  by_sample.filter_map(date => date)
}

fn date_from(sample: Sample, number: Int, day: Int) -> Date? {
  if sample.is_set_aside { return none }
  some(:dated(age)) = sample.report(day) else return none
  Date { sample: number, layer: sample.layer(), age }
}

spec fn is_in_use(date: Date, day: Int, trench: Trench) -> Bool {
  trench.samples.get(date.sample - 1) is some(sample)
    and not sample.is_set_aside
    and sample.layer() == date.layer
    and sample.report(day) is some(:dated(age))
    and age == date.age
}
