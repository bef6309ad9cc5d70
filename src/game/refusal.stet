// Why the game won't allow a move. A case's name is the code that a client is sent.
import error

pub table Refusal  | message: error.Sentence {
  season_closed    | "The season is closed."
  not_tomorrow     | "A season moves on by one day at a time."
  fieldwork_over   | "The last field day has passed."
  outside_site     | "The site has no such square."
  soil_removed     | "That soil has been removed for good."
  not_at_surface   | "That layer isn't at the surface of that square."
  no_digs_left     | "Your team has used all of today's digs."
  no_sand          | "That layer has no sand to date."
  no_tubes_left    | "Your team has used all of its tubes."
  no_such_sample   | "Your team has no such sample."
  already_sent     | "That sample has gone to the laboratory."
  no_dates_left    | "Your team has used all of its dates."
  not_sent         | "That sample is in your team's hands."
  already_reported | "That sample's result has come back, so its date is spent."
  unknown_layer    | "Your team hasn't uncovered one of those layers."
  repeated_layer   | "A history lists each layer once."
  repeated_finding | "A proposal has one finding at most for each layer's age and each pair's order."
  proposal_changed | "Read your team's current proposal, and name its revision to replace it."
}
