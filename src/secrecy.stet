// Proves that what a team is sent depends only on what it has found out. Each proof takes two
// trenches that look alike to their teams, though their sites and tubes may hold anything else.
// Nothing calls this code. Add a case for each new route that's given a trench or a site.
import server/http { Response }
import ./game/proposal { Draft, Proposal, Revision }
import ./game/refusal { Refusal }
import ./game/sample { Sample }
import ./game/season { Season }
import ./game/site { Layer, Material, Site }
import ./game/trench { Surface, Trench }
import ./routes/chronologies
import ./routes/proposals
import ./routes/samples
import ./routes/trenches { Target }

spec fn look_alike(ours: Trench, theirs: Trench, day: Int) -> Bool {
  identical(ours.surface, theirs.surface)
    and ours.digs == theirs.digs
    and ours.samples.size == theirs.samples.size
    and every i, sample in ours.samples { tubes_look_alike(sample, theirs.samples[i], day) }
}

// This leaves out the sand's age, its grains until the tube is opened, and its result until it's
// due.
spec fn tubes_look_alike(ours: Sample, theirs: Sample, day: Int) -> Bool {
  (ours.square, ours.layer(), ours.material()) == (theirs.square, theirs.layer(), theirs.material())
    and (ours.taken_on, ours.due_on) == (theirs.taken_on, theirs.due_on)
    and (ours.grains, ours.is_set_aside) == (theirs.grains, theirs.is_set_aside)
    and if ours.due_on is some(due) and due <= day { ours.report(day) == theirs.report(day) }
}

pub proof fn reads_tell_nothing(ours: Trench, theirs: Trench, season: Season, proposal: Proposal) {
  require look_alike(ours, theirs, season.day)

  claim identical(trenches.view(ours, season), trenches.view(theirs, season))
  claim samples.list_view(ours, season) == samples.list_view(theirs, season)
  claim chronologies.view(ours, season) == chronologies.view(theirs, season)
  claim proposals.view(proposal, ours, season) == proposals.view(proposal, theirs, season)
}

pub type Move =
  | dig(Target)
  | take_sample(Target)
  | open(Int)
  | send(Int)
  | withdraw(Int)
  | set_aside(Int, Bool)
  | propose(Draft, Revision, Text)

type Outcome = replied(Response) | refused(Refusal)

fn play(edit trench: Trench, season: Season, site: Site, move: Move) -> Response {
  match move {
    :dig(target) => trenches.play_dig(edit trench, season, site, target)
    :take_sample(target) => samples.play_take(edit trench, season, site, target)
    :open(number) => samples.play_open(edit trench, season, number)
    :send(number) => samples.play_send(edit trench, season, number)
    :withdraw(number) => samples.play_withdraw(edit trench, season, number)
    :set_aside(number, is_set_aside) =>
      samples.play_set_aside(edit trench, season, number, is_set_aside)
    :propose(draft, revision, author) => {
      draft.check_allowed(season, trench)
      http.json_of(200, proposals.view(draft.accepted_as(revision, author), trench, season))
    }
  }
}

fn outcome_of(edit trench: Trench, season: Season, site: Site, move: Move) -> Outcome {
  :replied(play(edit trench, season, site, move) catch refusal { return :refused(refusal) })
}

// All that a dig may show of the soil that it uncovers, whatever else a Face comes to hold.
fn look_of(top: Surface) -> (Layer, Material, Int)? {
  if top is :soil(face) { (face.layer, face.material, face.thickness_cm) } else { none }
}

// A move is refused in the same way on both sites. If it's accepted, it has the same reply and
// leaves the trenches alike, unless it has uncovered soil or grains that differ.
pub fn moves_tell_only_what_they_uncover(
  edit ours: Trench,
  our_site: Site,
  edit theirs: Trench,
  their_site: Site,
  season: Season,
  move: Move,
) -> ProofOnly<Bool> fails nothing {
  proved require look_alike(ours, theirs, season.day)
  proved require ours.is_dug_in(our_site) and theirs.is_dug_in(their_site)
  claim result

  our_outcome = outcome_of(edit ours, season, our_site, move)
  their_outcome = outcome_of(edit theirs, season, their_site, move)
  found_a_difference = our_outcome is :replied(_) and their_outcome is :replied(_) and match move {
    :dig(target) => look_of(ours.surface[target.square]) != look_of(theirs.surface[target.square])
    :open(number) => ours.samples[number - 1].grains != theirs.samples[number - 1].grains
    else => false
  }

  // Taking each half for one kind of move at a time keeps the search short.
  prove found_a_difference or look_alike(ours, theirs, season.day) by { cases move }
  prove found_a_difference or identical(our_outcome, their_outcome) by { cases move }

  proof_only(
    found_a_difference
      or (identical(our_outcome, their_outcome) and look_alike(ours, theirs, season.day))
  )
}
