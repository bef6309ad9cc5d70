// The stored data, and the rules that every change to it has to pass. Each change is synced to disk
// before its response is sent.
import server/saved_state { Tx }
import server/store
import ./game/season { Season }

pub data SeasonIndexes { instructor: store.Index<Text> }

pub SeasonIndexes is store.Indexes<Text, Season> {
  fn add_keys(edit self, _id: Text, row: Season) { @instructor.add(row.instructor) }
}

pub type State {
  pub seasons: store.Table<Text, Season, store.InMemory, SeasonIndexes> = store.Table(),
}

pub State is store.Tables

pub const database = saved_state.Database<State>.new()

pub State is saved_state.Stored {
  keeps_members = true

  fn rules(before: State, after: State, edit tx: Tx) {
    // A new table won't compile until it's listed here.
    State { seasons: _ } = after

    guard_seasons(before, after, edit tx)
  }
}

fn guard_seasons(before: State, after: State, edit tx: Tx) {
  by_instructor = after.seasons.all_changes(before.seasons, (_, was, now) => {
    now?.instructor == tx.user_id and (was is none or was?.instructor == tx.user_id)
  })

  tx.guard_rule("only its instructor changes a season", by_instructor)

  tx.guard_rule(
    "an instructor has at most 1,000 seasons",
    after.seasons.count_by(it => it.instructor, tx.user_id) <= 1_000,
    message: "You have too many seasons.",
  )
}
