// Handing in a history. A team may replace its own until the season is closed.
import error
import json { Json }
import server/http { Request, Response, SignedIn }
import server/verbs { Verbs }
import ../access
import ../game/proposal { Argument, Order, Proposal, Revision, next_revision }
import ../game/season { Season }
import ../game/site { Layer }
import ../game/trench { Trench }
import ../state { database }
import ./findings { FindingView, NewFinding }
import ./refusals { or_conflict }

pub fn add_routes(edit router: http.Router<Text>) {
  router.write("PUT /teams/:id/proposal", propose)
  router.read("GET /teams/:id/proposal", show)
}

pub data ProposalView is Json {
  revision: Int,
  oldest_first: List<Layer>,
  argument: Text,
  left_out: List<Layer>,
  against_layering: List<List<Layer>>,
  findings: List<FindingView>,
}

pub fn view(proposal: Proposal, trench: Trench, season: Season) -> ProposalView {
  judged = proposal.judged_findings(season.day, trench)
  ProposalView {
    revision: proposal.revision,
    oldest_first: proposal.oldest_first,
    argument: proposal.argument,
    left_out: trench.layers().keys().filter(layer => not proposal.oldest_first.has(layer)),
    against_layering: proposal.against_layering(trench),
    findings: judged.map(((finding, judgment)) => findings.view(finding, judgment)),
  }
}

type NewFindings = List<NewFinding> where it.size <= 100, "must list at most 100 findings"

data NewProposal {
  oldest_first: Order,
  argument: Argument,
  findings: NewFindings = [],
  replaces: Revision? = none,
}

NewProposal is Json { null_is_none = false }

// A write's own reply stays in memory for a day in case it's repeated. A proposal may be long, so
// its write replies with just this.
data Receipt is Json { revision: Revision }

fn revision_in(receipt: Response) -> Revision {
  if receipt.status == 204 { return 1 }  // It was saved before proposals had revisions.
  json.decode<Receipt>(receipt.bytes() else panic("a receipt has a body")).revision
}

fn propose(caller: SignedIn<Text>, request: Request, id: Str, new: NewProposal) -> ProposalView {
  draft = Proposal {
    oldest_first: new.oldest_first,
    argument: new.argument,
    findings: new.findings.map(findings.from_fields),
  }

  receipt = database.write(request, caller, (state, tx) => {
    season = state.season_of(access.team_to_play(state, caller, id))
    revision = or_conflict(() => {
      draft.check_allowed(season, state.trench_of(id))
      next_revision(state.proposals.get(id), tx.user_id, new.replaces)
    })

    state.proposals.put(id, Proposal { ..draft, revision, author: tx.user_id })
    http.json_of(200, Receipt { revision })
  })

  accepted = Proposal { ..draft, revision: revision_in(receipt) }
  database.read(request, state => {
    season = state.season_of(access.team_to_view(state, caller, id))
    view(accepted, state.trench_of(id), season)
  })
}

fn show(caller: SignedIn<Text>, request: Request, id: Str) -> ProposalView {
  database.read(request, state => {
    season = state.season_of(access.team_to_view(state, caller, id))
    view(error.found(state.proposals.get(id)), state.trench_of(id), season)
  })
}
