// Who may do what. A server has one hall, and everyone who has been admitted sees all of it. So a
// route's caller type is its whole check, and `State.rules` repeats the check for every change.
import server/http
import server/members
import server/verbs

pub const volunteer_role = 1
pub const secretary_role = 2

pub type Secretary = http.Staff<Text>

// A volunteer, or the secretary.
pub type Volunteer = verbs.HasRole<Text, volunteer_role>

// Everyone who joins waits for the secretary to admit them.
pub type Role = waiting | volunteer | secretary

pub fn role_of(member: members.Member) -> Role {
  if member.role >= secretary_role { return :secretary }
  if member.role >= volunteer_role { :volunteer } else { :waiting }
}
