// Who may do what. Handlers don't test the caller themselves. Someone who may not see a
// season or a team gets 404, as if it didn't exist.
import error
import server/http { SignedIn, Staff }
import server/members { Member, Members }
import ./game/season { Season }
import ./state { HiddenSite, State, Team }

// The ranks of accounts. Each includes those below it.
pub const student_role = 0
pub const instructor_role = 1
pub const admin_role = 2

pub fn require_admin(caller: Staff<Text>) {
  if caller.role < admin_role { fail error.forbidden("Only the admin may do that.") }
}

// No name is verified here, so an email address is a name like any other. `by_name` would skip it.
pub fn account_named(accounts: Members, name: Str) -> Member {
  error.found(accounts.any_by_name(name))
}

// An instructor who is dismissed no longer runs their seasons.
fn is_instructor(caller: SignedIn<Text>, season: Season) -> Bool {
  season.instructor == caller.id and caller.role >= instructor_role
}

// The id of the caller's team in this season.
pub fn own_team(state: State, caller: SignedIn<Text>, season_id: Str) -> Text? {
  state.places.get((caller.id, season_id))?.team
}

// The seasons that the caller runs or plays in, with their ids.
pub fn own_seasons(state: State, caller: SignedIn<Text>) -> List<(Text, Season)> {
  opened = state.seasons.all_with_key(it => it.instructor, caller.id).to_list()
  played = state.places.all().under(caller.id).keys().map(((_, season_id)) => season_id)
  opened.filter(((_, season)) => is_instructor(caller, season)) + state.seasons.get_all(played)
}

pub fn season_to_view(state: State, caller: SignedIn<Text>, id: Str) -> Season {
  claim succeeds == (runs_season(state, caller, id) or is_in_class(state, caller, id))
  claim if succeeds { state.seasons.row(id) == result }

  season = error.found(state.seasons.get(id))
  if is_instructor(caller, season) or own_team(state, caller, id) is not none { return season }
  fail error.not_found()
}

pub fn season_to_run(state: State, caller: SignedIn<Text>, id: Str) -> Season {
  claim succeeds == runs_season(state, caller, id)
  claim if succeeds { state.seasons.row(id) == result }

  season = season_to_view(state, caller, id)
  if not is_instructor(caller, season) { fail error.forbidden("Only the instructor may do that.") }
  season
}

pub fn site_to_reveal(state: State, caller: SignedIn<Text>, season_id: Str) -> HiddenSite {
  claim succeeds
    == (runs_season(state, caller, season_id)
      or (is_in_class(state, caller, season_id)
        and state.seasons.row(season_id)?.is_closed == true))

  season = season_to_view(state, caller, season_id)
  if not season.is_closed and not is_instructor(caller, season) {
    fail error.forbidden("That's hidden until the season is closed.", code: "still_hidden")
  }

  state.hidden_site(season_id)
}

// A team's work is seen by its students and their instructor.
pub fn team_to_view(state: State, caller: SignedIn<Text>, id: Str) -> Team {
  claim succeeds == (is_on_team(state, caller, id) or runs_team(state, caller, id))
  claim if succeeds { state.teams.row(id) == result }

  team = error.found(state.teams.get(id))
  is_member = own_team(state, caller, team.season) == id
  if is_member or is_instructor(caller, state.season_of(team)) { return team }
  fail error.not_found()
}

pub fn team_to_run(state: State, caller: SignedIn<Text>, id: Str) -> Team {
  claim succeeds == runs_team(state, caller, id)

  team = team_to_view(state, caller, id)
  _ = season_to_run(state, caller, team.season)
  team
}

pub fn team_to_play(state: State, caller: SignedIn<Text>, id: Str) -> Team {
  claim succeeds == is_on_team(state, caller, id)

  team = team_to_view(state, caller, id)
  if own_team(state, caller, team.season) != id {
    fail error.forbidden("Only the team may do that.")
  }

  team
}

spec fn runs_season(state: State, caller: SignedIn<Text>, season_id: Str) -> Bool {
  state.seasons.row(season_id)?.instructor == caller.id and caller.role > student_role
}

spec fn is_in_class(state: State, caller: SignedIn<Text>, season_id: Str) -> Bool {
  state.seasons.row(season_id) is not none and state.places.row((caller.id, season_id)) is not none
}

spec fn runs_team(state: State, caller: SignedIn<Text>, team_id: Str) -> Bool {
  state.teams.row(team_id) is some(team) and runs_season(state, caller, team.season)
}

spec fn is_on_team(state: State, caller: SignedIn<Text>, team_id: Str) -> Bool {
  state.teams.row(team_id) is some(team)
    and state.places.row((caller.id, team.season))?.team == team_id
}
