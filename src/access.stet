// Who may do what. One archive runs the service, so nothing is private to a member, and a route's
// caller type is all that guards it. Each role includes the ones before it.
import json { Json }
import server/http
import server/verbs

// Anyone can join, and is a visitor until an admin gives them a role.
pub type Role = visitor | cataloger | scholar | admin
pub Role is Json

// A role as server/members stores it.
pub const cataloger_level = 1
pub const scholar_level = 2
pub const admin_level = 3

// The admin in charge, whom the operator names at startup. Only a higher role can change a
// member's, so this is above every role that can be given.
pub const in_charge_level = 4

pub table level_of(role: Role) -> Int {
  :visitor   => 0
  :cataloger => cataloger_level
  :scholar   => scholar_level
  :admin     => admin_level
}

pub type Cataloger = verbs.HasRole<Text, cataloger_level>
pub type Scholar = verbs.HasRole<Text, scholar_level>
pub type Admin = http.Staff<Text>
