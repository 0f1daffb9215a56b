// What the log needs to say who changed what. The server library's line for each write has only the
// caller's id, and the id in the path.
import server/members { Member }
import server/saved_state { Tx }
import ./fields { Label }

pub type Kind = model | unit | strand | household

pub fn added(edit tx: Tx, kind: Kind, id: Label) {
  tx.log_after_commit("trail: caller {tx.caller_id} added {kind.name} {id}")
}

// `GET /staff` says whose each id is until their account is removed, and then only this line does.
pub fn removed(edit tx: Tx, member: Member) {
  tx.log_after_commit("trail: removed account {member.id} named {member.name}")
}
