// Who may do what.
import server/http
import ./languages { Language }

// An admin has this role or a higher one, which is their rank. Earlier releases gave only this one.
pub const admin_role = 1

// Returns the role of an admin who outranks all of these.
pub fn role_above(roles: [Int]) -> Int {
  claim result >= admin_role and every role in roles { result > role }

  highest = roles.max() else return admin_role
  max(highest + 1, admin_role)
}

// The library's "staff" are this directory's admins, and not a pharmacy's staff.
pub type Admin = http.Staff<Text>

// What an admin has given a member to do. They're on the staff of `pharmacies`. For every pharmacy,
// they translate into `writes` from `reads`, which has their preferred language first.
pub data Assignment {
  pharmacies: List<Text> = [],
  reads: List<Language> = [],
  writes: List<Language> = [],
}

pub data Rights { is_admin: Bool, assignment: Assignment }

// Whether they may state a pharmacy's facts, and settle its conflicts.
pub fn Rights.decides_facts(self, pharmacy: Str) -> Bool {
  @is_admin or @assignment.pharmacies.has(pharmacy)
}

// Whether they may reword a pharmacy's version in this language, and translate into it.
pub fn Rights.may_write(self, pharmacy: Str, language: Language) -> Bool {
  @decides_facts(pharmacy) or @assignment.writes.has(language)
}

// Whether they may withdraw a translation into this language, and with it every copy.
pub fn Rights.may_withdraw(self, pharmacy: Str, language: Language) -> Bool {
  is_translator = not @assignment.writes.is_empty()
  @may_write(pharmacy, language) or (is_translator and @assignment.reads.has(language))
}

// The history names its authors, so it's only for those who may edit.
pub fn Rights.sees_history(self, pharmacy: Str) -> Bool {
  @decides_facts(pharmacy) or not @assignment.writes.is_empty()
}
