// How a saved person may change. rules.stet applies each of these to every change. `was` is a
// person before the change and `saved` is what the change saves, and either is none if there's no
// row.
import server/saved_state { Tx }
import ./person { Person }
import ./roles { Role }

fn is_by_staff(tx: Tx) -> Bool { tx.role >= Role.staff.rank() }

// Staff can't act as the office for themselves, unless they're an admin.
fn is_by_office(tx: Tx, about: Str) -> Bool {
  tx.role >= if about == tx.user_id { Role.admin.rank() } else { Role.staff.rank() }
}

pub fn leaves_admitting_to_staff(_id: Str, was: Person?, saved: Person?, tx: Tx) -> Bool {
  is_by_staff(tx) or saved?.is_admitted != true or was?.is_admitted == true
}

pub fn leaves_disabling_to_staff(_id: Str, was: Person?, saved: Person?, tx: Tx) -> Bool {
  is_by_staff(tx) or (was?.is_disabled else false) == (saved?.is_disabled else false)
}

// Staff can correct or withdraw an invitation, whose person has no profile yet.
pub fn keeps_place(_id: Str, was: Person?, saved: Person?, tx: Tx) -> Bool {
  earlier = was else return true
  if is_by_staff(tx) and earlier.profile is none { return true }
  saved is some(later)
    and (later.is_admitted or not earlier.is_admitted)
    and (later.profile is not none or earlier.profile is none)
}

pub fn leaves_name_to_office(id: Str, was: Person?, saved: Person?, tx: Tx) -> Bool {
  earlier = was else return true
  saved?.name == earlier.name
    or is_by_office(tx, id)
    or (is_by_staff(tx) and earlier.profile is none)
}

pub fn leaves_year_to_office(id: Str, was: Person?, saved: Person?, tx: Tx) -> Bool {
  earlier = was else return true
  is_fixed = earlier.is_admitted and earlier.profile is not none
  not is_fixed or saved?.class_year() == earlier.class_year() or is_by_office(tx, id)
}

pub fn leaves_profile_to_owner(id: Str, was: Person?, saved: Person?, tx: Tx) -> Bool {
  id == tx.user_id
    or was?.profile == saved?.profile
    or (is_by_staff(tx) and person.is_same_but_for_year(was?.profile, saved?.profile))
}
