// The stored data, and the rules that every change to it has to pass. Each change is synced to disk
// before its response is sent.
import server/saved_state { Tx }
import server/store
import ./game/formation { Plan, Seed }
import ./game/proposal { Proposal }
import ./game/scoring { Score }
import ./game/season { Name, Season }
import ./game/site { Site }
import ./game/trench { Trench }

pub data SeasonIndexes { instructor: store.Index<Text> }

pub SeasonIndexes is store.Indexes<Text, Season> {
  fn add_keys(edit self, _id: Text, row: Season) { @instructor.add(row.instructor) }
}

// The site is saved along with its seed, so that a new way of building sites can't change the
// ground under a season that has begun.
pub data HiddenSite { plan: Plan, seed: Seed, site: Site }

pub data Team { season: Text, name: Name }
pub data TeamIndexes { season: store.Index<Text> }

pub TeamIndexes is store.Indexes<Text, Team> {
  fn add_keys(edit self, _id: Text, row: Team) { @season.add(row.season) }
}

// A student's place on a team. Its key is the student and the season, so nobody is on two teams
// that dig the same site.
pub data Place { team: Text }
pub data PlaceIndexes { team: store.Index<Text> }

pub PlaceIndexes is store.Indexes<(Text, Text), Place> {
  fn add_keys(edit self, _key: (Text, Text), row: Place) { @team.add(row.team) }
}

pub type State {
  pub seasons: store.Table<Text, Season, store.InMemory, SeasonIndexes> = store.Table(),
  sites: store.Table<Text, HiddenSite> = store.Table(),  // by season
  pub teams: store.Table<Text, Team, store.InMemory, TeamIndexes> = store.Table(),
  pub places: store.Table<(Text, Text), Place, store.InMemory, PlaceIndexes> = store.Table(),
  pub trenches: store.Table<Text, Trench> = store.Table(),     // by team
  pub proposals: store.Table<Text, Proposal> = store.Table(),  // by team
  pub scores: store.Table<Text, Score> = store.Table(),        // by team
}

pub State is store.Tables

pub const database = saved_state.Database<State>.new()

pub fn State.season_of(self, team: Team) -> Season {
  @seasons.get(team.season) else panic("a team's season is never removed")
}

pub fn State.trench_of(self, team_id: Str) -> Trench {
  @trenches.get(team_id) else panic("every team has a trench")
}

pub fn State.bury_site(edit self, season_id: Str, take hidden: HiddenSite) {
  @sites.insert(season_id, hidden)
}

// This is the only way to read a site, and package.stet lists the modules that may call it.
pub fn State.hidden_site(self, season_id: Str) -> HiddenSite {
  @sites.get(season_id) else panic("every season has a site")
}

pub State is saved_state.Stored {
  keeps_members = true

  fn rules(before: State, after: State, edit tx: Tx) {
    // A new table won't compile until it's listed here.
    State { seasons: _, sites: _, teams: _, places: _, trenches: _, proposals: _, scores: _ } =
      after

    guard_seasons(before, after, edit tx)
    guard_teams(before, after, edit tx)
    guard_trenches(before, after, edit tx)
    guard_proposals(before, after, edit tx)
    guard_scores(before, after, edit tx)

    if not tx.skips_proof {
      proved require if before.has_true_trenches() { after.has_true_trenches() }
    }
  }
}

// Each trench is dug in its own season's site, which the claims on taking a sample rely on, and its
// tubes hold that site's soil.
spec fn State.has_true_trenches(self) -> Bool {
  every id: Text {
    if @trenches.row(id) is some(trench) {
      @teams.row(id) is some(team)
        and @sites.row(team.season) is some(hidden)
        and trench.is_dug_in(hidden.site)
        and every sample in trench.samples { sample.is_from(hidden.site) }
    }
  }
}

pub proof fn starts_with_true_trenches() { claim State {}.has_true_trenches() }

fn guard_seasons(before: State, after: State, edit tx: Tx) {
  by_instructor = after.seasons.all_changes(before.seasons, (_, was, now) => {
    now?.instructor == tx.user_id and (was is none or was?.instructor == tx.user_id)
  })

  tx.guard_rule("only its instructor changes a season", by_instructor)

  goes_forward = after.seasons.all_changes(before.seasons, (_, was, now) => {
    earlier = was else return true
    not earlier.is_closed
      and now is some(later)
      and later.day >= earlier.day
      and later.terms == earlier.terms
  })

  kept_goes_forward =
    tx.keeps_rule("a season keeps its terms, and never goes back or reopens", goes_forward)
  proved require kept_goes_forward

  same_sites = after.sites.all_old_rows(before.sites, _ => false)
  kept_same_sites = tx.keeps_rule("a site's history never changes", same_sites)
  proved require kept_same_sites

  tx.guard_rule(
    "an instructor has at most 1,000 seasons",
    after.seasons.count_by(it => it.instructor, tx.user_id) <= 1_000,
    message: "You have too many seasons.",
  )
}

fn guard_teams(before: State, after: State, edit tx: Tx) {
  teams_by_instructor = after.teams.all_changes(before.teams, (_, was, now) => {
    was is none and now is some(team) and after.is_run_by(team.season, tx.user_id)
  })

  tx.guard_rule("only the instructor adds a team, and it stays", teams_by_instructor)

  places_by_instructor = after.places.all_changes(before.places, ((_, season_id), _, _) => {
    after.is_run_by(season_id, tx.user_id)
  })

  tx.guard_rule("only the instructor says who is on a team", places_by_instructor)

  few_teams = after.teams.all_new_values(
    before.teams,
    team => team.season,
    id => { after.teams.count_by(it => it.season, id) <= 100 },
  )

  tx.guard_rule("a season has at most 100 teams", few_teams, message: "This season is full.")

  few_places = after.places.all_new_values(
    before.places,
    place => place.team,
    id => { after.places.count_by(it => it.team, id) <= 100 },
  )

  tx.guard_rule("a team has at most 100 students", few_places, message: "This team is full.")
}

fn guard_trenches(before: State, after: State, edit tx: Tx) {
  by_team = after.trenches.all_changes(before.trenches, (team_id, was, _) => {
    was is none or before.is_on_team(team_id, tx.user_id)
  })

  tx.guard_rule("only its team changes a trench", by_team)

  in_season = after.trenches.all_changes(before.trenches, (team_id, was, _) => {
    was is none or before.is_in_play(team_id)
  })

  kept_in_season = tx.keeps_rule("a trench changes only while the season is open", in_season)
  proved require kept_in_season

  // A Trench's claims can't stop a route from saving a fresh one in its place.
  continues = after.trenches.all_changes(before.trenches, (_, was, now) => {
    earlier = was else return true
    now is some(later) and later.continues(earlier)
  })

  kept_continues = tx.keeps_rule("no move but a send is ever undone", continues)
  proved require kept_continues

  within_terms = after.trenches.all_changes(before.trenches, (team_id, was, now) => {
    later = now else return true
    earlier = was else return later.digs.is_empty() and later.samples.is_empty()
    before.teams.get(team_id) is some(team) and later.keeps_terms(earlier, before.season_of(team))
  })

  kept_within_terms = tx.keeps_rule(
    "a team starts afresh, and keeps to its days, digs, tubes and dates",
    within_terms,
  )
  proved require kept_within_terms
}

fn guard_proposals(before: State, after: State, edit tx: Tx) {
  by_team = after.proposals.all_changes(before.proposals, (team_id, _, _) => {
    before.is_on_team(team_id, tx.user_id)
  })

  tx.guard_rule("only its team changes a proposal", by_team)

  in_season = after.proposals.all_changes(before.proposals, (id, _, _) => before.is_in_play(id))
  kept_in_season = tx.keeps_rule("a proposal changes only while the season is open", in_season)
  proved require kept_in_season

  // A revision that came round again could be named by a teammate who had read the earlier one.
  is_next = after.proposals.all_changes(before.proposals, (_, was, now) => {
    now is some(later)
      and later.revision - 1 == (was?.revision else 0)
      and later.author == tx.user_id
  })

  kept_is_next = tx.keeps_rule("a proposal has the next revision, and names its author", is_next)
  proved require kept_is_next
}

fn guard_scores(before: State, after: State, edit tx: Tx) {
  by_instructor = after.scores.all_changes(before.scores, (team_id, _, _) => {
    before.teams.get(team_id) is some(team) and before.is_run_by(team.season, tx.user_id)
  })

  tx.guard_rule("only its instructor scores a team", by_instructor)

  is_final = after.scores.all_changes(before.scores, (team_id, _, _) => {
    before.teams.get(team_id) is some(team) and before.season_of(team).is_closed
  })

  kept_is_final = tx.keeps_rule("a score needs a closed season", is_final)
  proved require kept_is_final
}

fn State.is_on_team(self, team_id: Str, user_id: Str) -> Bool {
  team = @teams.get(team_id) else return false
  @places.get((user_id, team.season))?.team == team_id
}

fn State.is_in_play(self, team_id: Str) -> Bool {
  @teams.get(team_id) is some(team) and not @season_of(team).is_closed
}

fn State.is_run_by(self, season_id: Str, user_id: Str) -> Bool {
  @seasons.get(season_id)?.instructor == user_id
}
