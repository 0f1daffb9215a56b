// Who may do what. Each job may do all that the ones before it may.
import server/http { Request, SignedIn, Staff }
import server/members { Member }
import server/verbs { NoDatabase }
import ./queries

// server/members stores a job as its rank, so a job's rank can never change.
pub const technician_rank = 1
pub const engineer_rank = 2
pub const admin_rank = 3  // or higher, for admins who were added later

pub table Job | rank: Int {
  technician  | technician_rank
  engineer    | engineer_rank
  admin       | admin_rank
}

pub fn job_with_rank(rank: Int) -> Job {
  claim (result is :admin) == (rank >= admin_rank)

  Job.all.last_where(job => job.rank <= rank) else panic("every member is given a job")
}

// server/members lets an admin remove just those of a lower rank. So a new admin outranks all of
// the staff, and nobody can remove the newest.
pub fn rank_for_new_admin(staff: [Member]) -> Int {
  claim result >= admin_rank and every member in staff { member.role < result }

  var rank = admin_rank
  for member in staff { rank = max(rank, member.role + 1) }

  rank
}

// The callers that handlers take. Unlike the library's, these refuse a wrong name in the query.
pub type Technician = AtLeast<technician_rank>
pub type Engineer = AtLeast<engineer_rank>
pub check Admin { pub caller: Staff<Text> }
pub check AtLeast<least> { pub caller: SignedIn<Text> }

pub AtLeast<least> is verbs.Caller<Text> {
  role = least
  checks = []
  fn enter(_by: SignedIn<Text>, request: Request) { queries.check_names(request) }
  fn admit(take by: SignedIn<Text>, _given: (), edit _tx: NoDatabase) -> AtLeast<least> {
    AtLeast { caller: by }
  }
}

pub Admin is verbs.Caller<Text> {
  checks = []
  fn enter(_by: Staff<Text>, request: Request) { queries.check_names(request) }
  fn admit(take by: Staff<Text>, _given: (), edit _tx: NoDatabase) -> Admin { Admin { caller: by } }
}
