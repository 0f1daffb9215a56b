// Who may do what. Each job may do all that the ones before it may.
import server/verbs

pub const engineer_rank = 2
pub const admin_rank = 3

// The callers that handlers take.
pub type Engineer = verbs.HasRole<Text, engineer_rank>
