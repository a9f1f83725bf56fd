// Who may do what.
import server/http

pub const admin_role = 1

// The library's "staff" are this directory's admins, and not a pharmacy's staff.
pub type Admin = http.Staff<Text>
