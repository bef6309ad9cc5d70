// Why the game won't allow a move. A case's name is the code that a client is sent.
import error

pub table Refusal | message: error.Sentence {
  season_closed   | "The season is closed."
  not_tomorrow    | "A season moves on by one day at a time."
  fieldwork_over  | "The last field day has passed."
  outside_site    | "The site has no such square."
  soil_removed    | "That soil has been removed for good."
  not_at_surface  | "That layer isn't at the surface of that square."
  no_digs_left    | "Your team has used all of today's digs."
}

// Makes a move for a route, and turns a refusal into a 409.
pub fn or_conflict<T>(move: fn() -> T fails Refusal) -> T {
  move() catch refusal { fail error.conflict(refusal.message, code: "{refusal}") }
}
