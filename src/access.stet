// Who may do what. Everyone who is signed in works for the vendor, and may read every case.

// A role's position is the number that server/members stores, so the order mustn't change.
pub type Role = engineer | manager | admin
