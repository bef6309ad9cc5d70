// Handing in a history. A team may replace its own until the season is closed.
import error
import json { Json }
import server/http { Request, SignedIn }
import server/verbs { Verbs }
import ../access
import ../game/proposal { Argument, Draft, Order, Proposal, Revision, next_revision }
import ../game/season { Season }
import ../game/site { Layer }
import ../game/trench { Trench }
import ../state { database }
import ./findings { FindingView, NewFinding }
import ./receipts
import ./refusals { or_conflict }

pub fn add_routes(edit router: http.Router<Text>) {
  router.write("PUT /teams/:id/proposal", propose)
  router.read("GET /teams/:id/proposal", show)
}

pub data ProposalView is Json {
  revision: Int,
  oldest_first: List<Layer>,
  argument: Text,
  left_out: List<Layer>,
  against_layering: List<List<Layer>>,
  findings: List<FindingView>,
}

pub fn view(proposal: Proposal, trench: Trench, season: Season) -> ProposalView {
  judged = proposal.judged_findings(season.day, trench)
  ProposalView {
    revision: proposal.revision,
    oldest_first: proposal.oldest_first,
    argument: proposal.argument,
    left_out: trench.layers().keys().filter(layer => not proposal.oldest_first.has(layer)),
    against_layering: proposal.against_layering(trench),
    findings: judged.map(((finding, judgment)) => findings.view(finding, judgment)),
  }
}

type NewFindings = List<NewFinding> where it.size <= 100, "must list at most 100 findings"

data NewProposal {
  oldest_first: Order,
  argument: Argument,
  findings: NewFindings = [],
  replaces: Revision? = none,
}

NewProposal is Json { null_is_none = false }

fn NewProposal.draft(self) -> Draft {
  Draft {
    oldest_first: @oldest_first,
    argument: @argument,
    findings: @findings.map(findings.from_fields),
  }
}

fn propose(caller: SignedIn<Text>, request: Request, id: Str, new: NewProposal) -> ProposalView {
  draft = new.draft()
  revision = receipts.save_once(caller, request, (state, tx) => {
    season = state.season_of(access.team_to_play(state, caller, id))
    or_conflict(() => draft.check_allowed(season, state.trench_of(id)))
    next = or_conflict(() => next_revision(state.proposals.get(id), tx.user_id, new.replaces))
    state.proposals.put(id, draft.accepted_as(next, tx.user_id))
    next
  })

  // The reply shows what the caller handed in, even if another proposal has replaced it by now.
  accepted = draft.accepted_as(revision, caller.id)
  database.read(request, state => {
    season = state.season_of(access.team_to_view(state, caller, id))
    view(accepted, state.trench_of(id), season)
  })
}

fn show(caller: SignedIn<Text>, request: Request, id: Str) -> ProposalView {
  database.read(request, state => {
    season = state.season_of(access.team_to_view(state, caller, id))
    view(error.found(state.proposals.get(id)), state.trench_of(id), season)
  })
}
