// Who may do what. Everyone who is signed in works for the vendor, and may read every case.
import error
import server/saved_state { Tx }
import ./case { Case }

// A role's position is the number that server/members stores, so the order mustn't change.
pub type Role = engineer | manager | admin

// Once a case is claimed, only its owner or a manager may edit or resolve it.
pub fn check_in_charge(tx: Tx, case: Case) {
  if case.owner is some(owner) and owner != tx.user_id and tx.role < Int(Role.manager) {
    fail error.forbidden("Only the case's owner or a manager may do that.", code: "not_owner")
  }
}
