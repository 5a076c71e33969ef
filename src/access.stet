// Who may do what. A server has one hall, and everyone who has been admitted sees all of it. So a
// route's caller type is its whole check, and `State.rules` repeats the check for every change.
import server/http

pub const secretary_role = 2

pub type Secretary = http.Staff<Text>
