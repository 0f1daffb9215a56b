// Who may do what. Each job may do all that the ones before it may.
import server/http
import server/members { Member }
import server/verbs

// server/members stores a job as its rank, so a job's rank can never change.
pub const technician_rank = 1
pub const engineer_rank = 2
pub const admin_rank = 3  // or higher, for admins who were added later

pub table Job | rank: Int {
  technician  | technician_rank
  engineer    | engineer_rank
  admin       | admin_rank
}

pub fn job_with_rank(rank: Int) -> Job {
  claim (result is :admin) == (rank >= admin_rank)

  Job.all.last_where(job => job.rank <= rank) else panic("every member is given a job")
}

// server/members lets an admin remove just those of a lower rank. So a new admin outranks all of
// the staff, and nobody can remove the newest.
pub fn rank_for_new_admin(staff: [Member]) -> Int {
  claim result >= admin_rank and every member in staff { member.role < result }

  var rank = admin_rank
  for member in staff { rank = max(rank, member.role + 1) }

  rank
}

// The callers that handlers take.
pub type Technician = verbs.HasRole<Text, technician_rank>
pub type Engineer = verbs.HasRole<Text, engineer_rank>
pub type Admin = http.Staff<Text>
