// Who may do what. Handlers don't test the caller themselves.
import server/verbs

pub const admin_role = 2

// Runs the consortium: adds labs, and says who works where.
pub type Admin = verbs.HasRole<Text, admin_role>
