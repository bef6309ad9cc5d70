// Turns the game's refusals into HTTP errors.
import error
import ../game/refusal { Refusal }

// Makes a move for a route, and gives a refusal 409. If one of the refusals means that this route's
// path names nothing, pass it as `not_found`, and it gets 404.
pub fn or_conflict<T>(not_found: Refusal? = none, move: fn() -> T fails Refusal) -> T {
  move() catch refusal {
    status: u16 = if refusal == not_found { 404 } else { 409 }
    fail error.new(status, refusal.message, code: "{refusal}")
  }
}
