// Who may do what. A server has one hall, and everyone who has been admitted sees all of it. So a
// route's caller type is its whole check, and `State.rules` repeats the check for every change.
import server/http
import server/members
import server/verbs

pub const volunteer_role = 1

// The first secretary's role. Each later one's is higher, so that they can remove those before
// them.
pub const secretary_role = 2

pub fn next_secretary_role(people: members.Members) -> Int {
  highest = people.list().items.map(member => member.role).max() else 0
  max(highest + 1, secretary_role)
}

pub type Secretary = http.Staff<Text>

// A volunteer, or the secretary.
pub type Volunteer = verbs.HasRole<Text, volunteer_role>

// Everyone who joins waits for the secretary to admit them.
pub type Role = waiting | volunteer | secretary

pub fn role_of(member: members.Member) -> Role {
  if member.role >= secretary_role { return :secretary }
  if member.role >= volunteer_role { :volunteer } else { :waiting }
}
