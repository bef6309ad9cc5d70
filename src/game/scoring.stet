// Compares a team's work with the true history, to help the instructor score it and the team learn.
import ./sample { Sample }
import ./site { Event, Layer }

pub type Points = Int where 0 <= it <= 100
pub type Comment = Text where it.size <= 20_000, "must have at most 20,000 bytes"

pub data Score { points: Points, comment: Comment }

// How a proposal ordered each pair of the site's layers. A pair is missed if either is left out, so
// listing just a few safe layers doesn't look perfect.
pub data Pairs { right: Int = 0, wrong: Int = 0, missed: Int = 0 }

// Both orders are oldest first.
pub fn compare_orders(proposed: [Layer], truth: [Layer]) -> Pairs {
  var pairs = Pairs {}
  for i, older in truth {
    for newer in truth[i + 1..] {
      match (proposed.find(older), proposed.find(newer)) {
        (some(first), some(second)) if first < second => pairs.right += 1
        (some(_), some(_)) => pairs.wrong += 1
        else => pairs.missed += 1
      }
    }
  }

  pairs
}

pub type Verdict = sound | dates_too_old | exposed_to_light | opened

// Whether a sample was worth a date. `event` is the one that left its layer.
pub fn judge(sample: Sample, event: Event) -> Verdict {
  // Checking the grains is a fair use of a tube, so long as no date is then spent on it.
  if sample.grains is not none and sample.due_on is none { return :opened }
  if sample.has_seen_light { return :exposed_to_light }
  if event.inherited_years > 0 { :dates_too_old } else { :sound }
}
