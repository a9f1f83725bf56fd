// Who may do what.
import server/http
import ./languages { Language }

pub const admin_role = 1

// The library's "staff" are this directory's admins, and not a pharmacy's staff.
pub type Admin = http.Staff<Text>

// What an admin has given a member to do. They're on the staff of `pharmacies`. For every pharmacy,
// they translate into `writes` from `reads`, which has their preferred language first.
pub data Assignment {
  pharmacies: List<Text> = [],
  reads: List<Language> = [],
  writes: List<Language> = [],
}
