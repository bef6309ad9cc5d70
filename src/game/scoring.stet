// The score that an instructor gives a team, and a count of how well it ordered the layers.
import ./site { Layer }

pub type Points = Int where 0 <= it <= 100
pub type Comment = Text where it.size <= 20_000, "must have at most 20,000 bytes"

pub data Score { points: Points, comment: Comment }

// How a proposal ordered each pair of the site's layers. A pair is missed if either is left out, so
// listing just a few safe layers doesn't look perfect.
pub data Pairs { right: Int = 0, wrong: Int = 0, missed: Int = 0 }

// Both orders are oldest first.
pub fn compare_orders(proposed: [Layer], truth: [Layer]) -> Pairs {
  var pairs = Pairs {}
  for i, older in truth {
    for newer in truth[i + 1..] {
      match (proposed.find(older), proposed.find(newer)) {
        (some(first), some(second)) if first < second => pairs.right += 1
        (some(_), some(_)) => pairs.wrong += 1
        else => pairs.missed += 1
      }
    }
  }

  pairs
}
