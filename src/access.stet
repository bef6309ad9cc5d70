// Who may do what. Handlers don't test the caller themselves.
import error
import server/http { Staff }

// The ranks of accounts. Each includes those below it.
pub const student_role = 0
pub const instructor_role = 1
pub const admin_role = 2

pub fn require_admin(caller: Staff<Text>) {
  if caller.role < admin_role { fail error.forbidden("Only the admin may do that.") }
}
