// Who may do what. Each job may do all that the ones before it may.
import server/http
import server/verbs

// server/members stores a job as its rank, so a job's rank can never change.
pub const technician_rank = 1
pub const engineer_rank = 2
pub const admin_rank = 3

pub table Job | rank: Int {
  technician  | technician_rank
  engineer    | engineer_rank
  admin       | admin_rank
}

pub fn job_with_rank(rank: Int) -> Job {
  Job.all.first_where(job => job.rank == rank) else panic("every member is given a job")
}

// The callers that handlers take.
pub type Technician = verbs.HasRole<Text, technician_rank>
pub type Engineer = verbs.HasRole<Text, engineer_rank>
pub type Admin = http.Staff<Text>
