// Compares a team's findings with the true history, to tell a proven answer from a lucky guess.
import ./finding { Finding, Statement }
import ./possible_history { are_ages_of }
import ./proposal { Proposal }
import ./sample { Sample }
import ./site { Event, Layer }
import ./standing { Judgment, Standing }
import ./trench { Trench }

pub type FindingVerdict = shown | misled | lucky | wrong

table verdict_for(standing: Standing, is_true: Bool) -> FindingVerdict {
  :supported               | true  => :shown
  :supported               | false => :misled
  :refuted or :unsupported | true  => :lucky
  :refuted or :unsupported | false => :wrong
}

pub data AssessedFinding {
  finding: Finding,
  judgment: Judgment,
  verdict: FindingVerdict,
  misled_by: List<Int>,
}

// A team that made no proposal has no findings.
pub fn assess_findings(
  proposal: Proposal?,
  day: Int,
  trench: Trench,
  events: Map<Layer, Event>,
) -> List<AssessedFinding> {
  judged = (proposal else return []).judged_findings(day, trench)
  judged.map(((finding, judgment)) => assess_finding(finding, judgment, trench, events))
}

pub fn assess_finding(
  finding: Finding,
  judgment: Judgment,
  trench: Trench,
  events: Map<Layer, Event>,
) -> AssessedFinding {
  claim (result.verdict is :shown | :misled) == (judgment.standing is :supported)
  claim every ages: Map<Layer, Int> {
    if are_ages_of(events, ages) {
      (result.verdict is :shown | :lucky) == finding.statement.is_true_of(ages)
    }
  }

  claim every number: Int {
    result.misled_by.has(number)
      == (result.verdict is :misled
        and judgment.rests_on.has(number)
        and trench.samples.get(number - 1) is some(sample)
        and not sample.has_seen_light
        and events.get(sample.layer()) is some(event)
        and event.inherited_years > 0)
  }

  verdict = verdict_for(judgment.standing, is_true(finding.statement, events))
  misled_by = judgment.rests_on.filter(number => {
    verdict is :misled and has_dark_mixed_sand(trench.samples[number - 1], events)
  })

  AssessedFinding { finding, judgment, verdict, misled_by }
}

// Such sand dates older than its layer. Any that has seen light gives no age at all.
fn has_dark_mixed_sand(sample: Sample, events: Map<Layer, Event>) -> Bool {
  events[sample.layer()].has_mixed_sand() and not sample.has_seen_light
}

fn is_true(statement: Statement, events: Map<Layer, Event>) -> Bool {
  match statement {
    :order(order) => events[order.older].age > events[order.younger].age
    :age(stated) => {
      age = events[stated.layer].age
      not (stated.youngest is some(low) and age < low)
        and not (stated.oldest is some(high) and high < age)
    }
  }
}

// How many shown findings rest on a sample.
pub fn shown_by(number: Int, findings: [AssessedFinding]) -> Int {
  findings.count(it => it.verdict is :shown and it.judgment.rests_on.has(number))
}

pub data Tally { shown: Int = 0, misled: Int = 0, lucky: Int = 0, wrong: Int = 0 }

pub fn tally(findings: [AssessedFinding]) -> Tally {
  Tally {
    shown: findings.count(it => it.verdict is :shown),
    misled: findings.count(it => it.verdict is :misled),
    lucky: findings.count(it => it.verdict is :lucky),
    wrong: findings.count(it => it.verdict is :wrong),
  }
}
