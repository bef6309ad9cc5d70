// What a team has to go on, from its own trench. Its chronology and its findings' standings are
// both made from this. Nothing here is given the site.
import ./layering { Contact, Layering, is_chain, lies_over }
import ./sample { AgeRange, Sample }
import ./site { Layer }
import ./trench { Trench }

// The laboratory's range for one sample.
pub data Date { sample: Int, layer: Layer, age: AgeRange }

// `upper` dates too old for `lower`, given that `layers` leads down from the one to the other.
pub data Contradiction { upper: Date, lower: Date, layers: List<Layer> }

// `results` are those that have come back and aren't set aside, in number order, and `dates` are
// the ones among them that count.
pub type Evidence {
  pub readonly layering: Layering,
  pub readonly results: List<Date>,
  pub readonly contradictions: List<Contradiction>,
  pub readonly dates: List<Date>,
}
  claim are_contradictions(@layering.contacts, @results, @contradictions)
  claim @dates == undisputed_of(@results, @contradictions)

// The service can't tell which side of a contradiction is wrong, so neither counts.
pub fn Evidence.new(contacts: [Contact], take results: List<Date>) -> Evidence {
  claim result.layering.contacts == contacts and result.results == old results
  claim every date: Date {
    result.dates.has(date)
      == ((old results).has(date) and not is_disputed(contacts, old results, date))
  }

  layering = Layering(contacts)
  contradictions = find_contradictions(layering, results)
  dates = results.filter(date => not contradictions.any(it => it.upper == date or it.lower == date))
  Evidence { layering, results, contradictions, dates }
}

fn find_contradictions(layering: Layering, dates: [Date]) -> List<Contradiction> {
  claim are_contradictions(layering.contacts, dates, result)

  dates.flat_map(upper => dates.filter_map(lower => compare(layering, upper, lower)))
}

fn compare(layering: Layering, upper: Date, lower: Date) -> Contradiction? {
  // A layer has to be strictly younger than one beneath it, but two dates of one layer need only
  // share a year.
  can_be_younger = upper.age.youngest < lower.age.oldest
  can_be_same = upper.layer == lower.layer and upper.age.youngest == lower.age.oldest
  if can_be_younger or can_be_same { return none }
  Contradiction { upper, lower, layers: try layering.chain(upper.layer, lower.layer) }
}

pub fn evidence_on(day: Int, trench: Trench) -> Evidence {
  claim result.layering.contacts == trench.contacts() and result.results == results_on(day, trench)
  claim every date: Date {
    result.dates.has(date)
      == (is_in_use(date, day, trench)
        and not is_disputed(trench.contacts(), results_on(day, trench), date))
  }

  Evidence(trench.contacts(), results_on(day, trench))
}

// The results that have come back, apart from those that the team has set aside.
pub fn results_on(day: Int, trench: Trench) -> List<Date> {
  claim every date: Date { result.has(date) == is_in_use(date, day, trench) }

  by_sample = List.filled_by(trench.samples.size, i => date_from(trench.samples[i], i + 1, day))
  by_sample.filter_map(date => date)
}

fn date_from(sample: Sample, number: Int, day: Int) -> Date? {
  if sample.is_set_aside { return none }
  some(:dated(age)) = sample.report(day) else return none
  Date { sample: number, layer: sample.layer(), age }
}

// The rest of this file defines terms for claims. It repeats the code above on purpose, so that one
// slip can't change both.

spec fn is_in_use(date: Date, day: Int, trench: Trench) -> Bool {
  trench.samples.get(date.sample - 1) is some(sample)
    and not sample.is_set_aside
    and sample.layer() == date.layer
    and sample.report(day) is some(:dated(age))
    and age == date.age
}

spec fn is_disputed(contacts: [Contact], dates: [Date], date: Date) -> Bool {
  any other in dates {
    (is_too_old_for(date, other) and lies_over(contacts, date.layer, other.layer))
      or (is_too_old_for(other, date) and lies_over(contacts, other.layer, date.layer))
  }
}

pub spec fn undisputed_of(dates: [Date], contradictions: [Contradiction]) -> [Date] {
  dates.filter(date => every found in contradictions {
    found.upper != date and found.lower != date
  })
}

// Two dates of one layer can share an age, but a layer beneath needs an older one.
spec fn is_too_old_for(upper: Date, lower: Date) -> Bool {
  if upper.layer == lower.layer {
    upper.age.youngest > lower.age.oldest
  } else {
    upper.age.youngest >= lower.age.oldest
  }
}

spec fn clashes(contacts: [Contact], upper: Date, lower: Date, layers: [Layer]) -> Bool {
  is_too_old_for(upper, lower) and is_chain(contacts, layers, upper.layer, lower.layer)
}

// Each one that's reported is real, and each pair of dates that clash is reported.
pub spec fn are_contradictions(
  contacts: [Contact],
  dates: [Date],
  reported: [Contradiction],
) -> Bool {
  (every found in reported {
    dates.has(found.upper)
      and dates.has(found.lower)
      and clashes(contacts, found.upper, found.lower, found.layers)
  })
    and every upper in dates {
      every lower in dates {
        every layers: List<Layer> {
          if clashes(contacts, upper, lower, layers) {
            any found in reported { found.upper == upper and found.lower == lower }
          }
        }
      }
    }
}
