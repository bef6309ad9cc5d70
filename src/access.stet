// Who may do what. Handlers don't test the caller themselves.

// The ranks of accounts. Each includes those below it.
pub const student_role = 0
pub const instructor_role = 1
pub const admin_role = 2
