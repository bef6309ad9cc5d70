// Lets a proposal be repeated under its idempotency key. The store keeps a write's reply in memory
// for a day, and gives it to any repeat in place of writing again. A proposal may be long, so its
// write replies with just a receipt, and the route builds the full reply afterward.
import json { Json }
import server/http { Request, Response, SignedIn }
import server/saved_state { Edit }
import ../game/proposal { Revision }
import ../state { State, database }

data Receipt is Json { revision: Revision }

// Runs `save`, and returns the revision that it saved. A repeat saves nothing, and returns the
// revision that it first got.
pub fn save_once(
  caller: SignedIn<Text>,
  request: Request,
  save: Edit<State, Revision>,
) -> Revision {
  receipt = database.write(request, caller, (state, tx) => {
    http.json_of(200, Receipt { revision: save(edit state, edit tx) })
  })

  revision_in(receipt)
}

fn revision_in(receipt: Response) -> Revision {
  // Before proposals had revisions, the reply that was kept was an empty 204.
  if receipt.status == 204 { return 1 }
  json.decode<Receipt>(receipt.bytes() else panic("a receipt has a body")).revision
}
