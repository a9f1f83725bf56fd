// Who may do what.
import server/http
import ./languages { Language }
import ./sections { Edit }

pub const admin_role = 1

// The library's "staff" are this directory's admins, and not a pharmacy's staff.
pub type Admin = http.Staff<Text>

// What an admin has given a member to do. They're on the staff of `pharmacies`. For every pharmacy,
// they translate into `writes` from `reads`, which has their preferred language first.
pub data Assignment {
  pharmacies: List<Text> = [],
  reads: List<Language> = [],
  writes: List<Language> = [],
}

pub data Rights { is_admin: Bool, assignment: Assignment }

// Whether they may state a pharmacy's facts, and settle its conflicts.
pub fn Rights.decides_facts(self, pharmacy: Str) -> Bool {
  @is_admin or @assignment.pharmacies.has(pharmacy)
}

pub fn Rights.may_make(self, pharmacy: Str, new: Edit) -> Bool {
  match new.change {
    :fact(_) => @decides_facts(pharmacy)
    :wording | :translation(_) => @decides_facts(pharmacy) or @assignment.writes.has(new.language)
  }
}

// The history names its authors, so it's only for those who may edit.
pub fn Rights.sees_history(self, pharmacy: Str) -> Bool {
  @decides_facts(pharmacy) or not @assignment.writes.is_empty()
}
