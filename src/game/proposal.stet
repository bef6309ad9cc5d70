// A team's case for the order in which the site was formed.
import ./evidence { evidence_on }
import ./finding { Finding }
import ./layering { Layering }
import ./refusal { Refusal }
import ./season { Season }
import ./site { Layer }
import ./standing { Judgment }
import ./trench { Trench }

pub type Order = List<Layer> where not it.is_empty(), "must list a layer"

pub type Argument = Text
  where not it.is_blank() and it.size <= 20_000, "must have 1 to 20,000 bytes"

pub type Revision = Int where 1 <= it

// What a student hands in.
pub data Draft { oldest_first: Order, argument: Argument, findings: List<Finding> = [] }

// A draft that has been accepted. The defaults are for those that were saved without these fields.
pub data Proposal {
  oldest_first: Order,
  argument: Argument,
  findings: List<Finding> = [],
  revision: Revision = 1,
  author: Text? = none,
}

pub fn Draft.accepted_as(self, revision: Revision, author: Str) -> Proposal {
  Draft { oldest_first, argument, findings } = self
  Proposal { oldest_first, argument, findings, revision, author }
}

// The revision of a new proposal by `author`, if it may take the place of the team's current one.
pub fn next_revision(current: Proposal?, author: Str, replaces: Revision?) -> Revision {
  claim succeeds
    == (replaces == current?.revision or (replaces is none and current?.author == author))
  claim if succeeds { result == (current?.revision else 0) + 1 }

  // My proposal is never replaced by a teammate who hasn't named it.
  claim if succeeds and current is some(mine) and mine.author != author {
    replaces == mine.revision
  }

  match (current, replaces) {
    (none, none) => 1
    (some(latest), none) if latest.author == author => latest.revision + 1
    (some(latest), some(named)) if latest.revision == named => latest.revision + 1
    else => fail Refusal.proposal_changed
  }
}

// A buried layer is refused in the same way as one that doesn't exist, so guessing finds nothing.
pub fn Draft.check_allowed(self, season: Season, trench: Trench) {
  claim succeeds
    == (not season.is_closed
      and @oldest_first.all_distinct(layer => layer)
      and (every layer in @oldest_first { trench.has_found(layer) })
      and names_found_layers(@findings, trench)
      and cites_taken_tubes(@findings, trench)
      and has_no_repeats(@findings))

  season.check_open()
  known = trench.layers()
  if not @oldest_first.all(layer => known.has(layer)) { fail Refusal.unknown_layer }
  if Set.of(@oldest_first).size != @oldest_first.size { fail Refusal.repeated_layer }

  subjects = @findings.map(finding => finding.subject())
  if not subjects.all(((first, second)) => known.has(first) and known.has(second)) {
    fail Refusal.unknown_layer
  }

  if not @findings.all(finding => finding.samples.all(number => trench.has_sample(number))) {
    fail Refusal.no_such_sample
  }

  if Set.of(subjects).size != subjects.size { fail Refusal.repeated_finding }
}

spec fn names_found_layers(findings: [Finding], trench: Trench) -> Bool {
  every finding in findings {
    every layer: Layer {
      if finding.names(layer) { trench.has_found(layer) }
    }
  }
}

spec fn cites_taken_tubes(findings: [Finding], trench: Trench) -> Bool {
  every finding in findings {
    every number in finding.samples { 1 <= number <= trench.samples.size }
  }
}

spec fn has_no_repeats(findings: [Finding]) -> Bool {
  every i in 0..findings.size {
    every j in 0..i { not findings[i].repeats(findings[j]) }
  }
}

// For each pair that's in the wrong order by the team's own digging, the chain of layers that shows
// it, top first.
pub fn Proposal.against_layering(self, trench: Trench) -> List<List<Layer>> {
  layering = Layering(trench.contacts())
  var chains = List<List<Layer>>()
  for i, earlier in @oldest_first {
    chains += @oldest_first[i + 1..].filter_map(later => layering.chain(earlier, later))
  }

  chains
}

// Each finding in the order given, with how it stands on that day.
pub fn Proposal.judged_findings(self, day: Int, trench: Trench) -> List<(Finding, Judgment)> {
  if @findings.is_empty() { return [] }  // The evidence takes a while to work out.
  known = evidence_on(day, trench)
  @findings.map(finding => (finding, standing.judge(finding, known)))
}
