// Handing in a history. A team may replace its own until the season is closed.
import error
import json { Json }
import server/http { Request, SignedIn }
import server/verbs { Verbs }
import ../access
import ../game/proposal { Argument, Order, Proposal }
import ../game/season { Season }
import ../game/site { Layer }
import ../game/trench { Trench }
import ../state { database }
import ./findings { FindingView, NewFinding }

pub fn add_routes(edit router: http.Router<Text>) {
  router.write("PUT /teams/:id/proposal", propose)
  router.read("GET /teams/:id/proposal", show)
}

pub data ProposalView is Json {
  oldest_first: List<Layer>,
  argument: Text,
  left_out: List<Layer>,
  against_layering: List<List<Layer>>,
  findings: List<FindingView>,
}

pub fn view(proposal: Proposal, trench: Trench, season: Season) -> ProposalView {
  judged = proposal.judged_findings(season.day, trench)
  ProposalView {
    oldest_first: proposal.oldest_first,
    argument: proposal.argument,
    left_out: trench.layers().keys().filter(layer => not proposal.oldest_first.has(layer)),
    against_layering: proposal.against_layering(trench),
    findings: judged.map(((finding, judgment)) => findings.view(finding, judgment)),
  }
}

type NewFindings = List<NewFinding> where it.size <= 100, "must list at most 100 findings"

data NewProposal is Json { oldest_first: Order, argument: Argument, findings: NewFindings = [] }

fn propose(caller: SignedIn<Text>, request: Request, id: Str, new: NewProposal) -> ProposalView {
  proposal = Proposal {
    oldest_first: new.oldest_first,
    argument: new.argument,
    findings: new.findings.map(findings.from_fields),
  }

  _ = database.write(request, caller, (state, _) => {
    season = state.season_of(access.team_to_play(state, caller, id))

    // The path names no tube here, so one that's missing isn't a 404.
    proposal.check_allowed(season, state.trench_of(id)) catch refusal { fail refusal.to_error(409) }
    state.proposals.put(id, proposal)
    http.empty(204)
  })

  // A write's own reply stays in memory for a day in case it's repeated, and this one may be long.
  database.read(request, state => {
    season = state.season_of(access.team_to_view(state, caller, id))
    view(proposal, state.trench_of(id), season)
  })
}

fn show(caller: SignedIn<Text>, request: Request, id: Str) -> ProposalView {
  database.read(request, state => {
    season = state.season_of(access.team_to_view(state, caller, id))
    view(error.found(state.proposals.get(id)), state.trench_of(id), season)
  })
}
