// Handing in a history. A team may replace its own until the season is closed.
import error
import json { Json }
import server/http { Request, Response, SignedIn }
import server/verbs { Verbs }
import ../access
import ../game/proposal { Argument, Order, Proposal }
import ../game/refusal { or_conflict }
import ../game/season { Season }
import ../game/site { Layer }
import ../game/trench { Trench }
import ../state { database }

pub fn add_routes(edit router: http.Router<Text>) {
  router.write("PUT /teams/:id/proposal", propose)
  router.read("GET /teams/:id/proposal", show)
}

pub data ProposalView is Json {
  oldest_first: List<Layer>,
  argument: Text,
  left_out: List<Layer>,
  against_layering: List<List<Layer>>,
}

pub fn view(proposal: Proposal, trench: Trench) -> ProposalView {
  ProposalView {
    oldest_first: proposal.oldest_first,
    argument: proposal.argument,
    left_out: trench.layers().keys().filter(layer => not proposal.oldest_first.has(layer)),
    against_layering: proposal.against_layering(trench),
  }
}

data NewProposal is Json { oldest_first: Order, argument: Argument }

fn propose(caller: SignedIn<Text>, request: Request, id: Str, new: NewProposal) -> Response {
  proposal = Proposal { oldest_first: new.oldest_first, argument: new.argument }
  database.write(request, caller, (state, _) => {
    season = state.season_of(access.team_to_play(state, caller, id))
    response = or_conflict(() => play_proposal(state.trench_of(id), season, proposal))
    state.proposals.put(id, proposal)
    response
  })
}

pub fn play_proposal(trench: Trench, season: Season, proposal: Proposal) -> Response {
  proposal.check_allowed(season, trench)
  http.json_of(200, view(proposal, trench))
}

fn show(caller: SignedIn<Text>, request: Request, id: Str) -> ProposalView {
  database.read(request, state => {
    _ = access.team_to_view(state, caller, id)
    view(error.found(state.proposals.get(id)), state.trench_of(id))
  })
}
