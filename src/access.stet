// Who may do what. Everyone who is signed in works for the vendor, and may read every case.
import error
import server/saved_state { Tx }
import ./case { Case }
import ./state { State }

// A role's position is the number that server/members stores, so the order mustn't change.
pub type Role = engineer | manager | admin

// Whoever sent a code may have kept it, so it only works while they could still invite someone, and
// only for an engineer's account. An invitee in old data may have no sender, or a higher role. See
// old_data.stet, parts 4 and 5.
pub fn check_invited(state: State, tx: Tx, invitee: Str) {
  is_from_manager = state.inviters.get(invitee) is some(id) and has_role(tx, id, :manager)
  if not is_from_manager or has_role(tx, invitee, :manager) {
    fail error.forbidden("That code no longer works. Ask a manager for another.", code: "bad_code")
  }
}

// Whether they haven't left, and have at least this role.
pub fn has_role(tx: Tx, id: Str, role: Role) -> Bool {
  tx.members.get(id) is some(member) and not member.disabled and member.role >= Int(role)
}

pub fn has_joined(tx: Tx, id: Str) -> Bool { tx.members.get(id)?.invited == false }

pub fn check_joined(tx: Tx, id: Str) {
  if not has_joined(tx, id) {
    fail error.conflict("That person hasn't joined.", code: "not_joined")
  }
}

pub fn is_fellow_admin(tx: Tx, id: Str) -> Bool {
  id != tx.user_id
    and has_role(tx, tx.user_id, :admin)
    and tx.members.get(id)?.role == Int(Role.admin)
}

pub fn is_manager(tx: Tx) -> Bool { tx.role >= Int(Role.manager) }

// Once a case is claimed, only its owner or a manager may edit, pass or resolve it.
pub fn check_in_charge(tx: Tx, case: Case) {
  if case.owner is some(owner) and owner != tx.user_id and not is_manager(tx) {
    fail error.forbidden("Only the case's owner or a manager may do that.", code: "not_owner")
  }
}

// Whether the caller may make, replace or cancel a request to pass the case on.
pub fn check_may_pass(tx: Tx, case: Case) {
  check_in_charge(tx, case)
  if case.is_requested() and case.request?.is_by_manager == true and not is_manager(tx) {
    fail error.forbidden("Only a manager may change a manager's request.", code: "outranked")
  }
}
