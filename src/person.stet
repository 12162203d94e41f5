// What's saved about each person who has an account.
import ../share/career_fields { CareerField }

// A form shows the message that follows each `where`.
pub type UserName = Text
  where not it.is_blank() and it.char_count() <= 100, "Enter a name of up to 100 characters."

pub type ClassYear = Int where 1900 <= it <= 2200, "Enter a year in full, such as 2015."
pub type Caption = Text where it.char_count() <= 100, "Keep this to 100 characters."
pub type OwnFields = List<CareerField> where it.size <= 5, "Choose up to five fields."
pub type RequestLimit = Int where 0 <= it <= 50, "Enter a whole number from 0 to 50."

// What a person says about themselves. `limit` is the most requests that may reach them in 30 days.
pub data Profile {
  class_year: ClassYear,
  occupation: Caption = "",
  city: Caption = "",
  fields: OwnFields = [],
  is_advising: Bool = false,
  limit: RequestLimit = 5,
}

pub fn is_same_but_for_year(one: Profile?, other: Profile?) -> Bool {
  (some(first), some(second)) = (one, other) else return one == other
  second == Profile { ..first, class_year: second.class_year }
}

// `is_disabled` repeats what their account says, so that the rules can see it.
pub data Person {
  name: UserName,
  profile: Profile? = none,
  is_admitted: Bool = false,
  is_disabled: Bool = false,
}

// The rules and the mutations both use this, so only its own claim would notice a slip in it.
pub fn Person.class_year(self) -> ClassYear? {
  claim if @profile is some(saved) { result == saved.class_year } else { result is none }

  @profile?.class_year
}

pub type Standing = needs_profile | waiting | member | disabled

pub fn Person.standing(self) -> Standing {
  claim (result == :member) == (@is_admitted and not @is_disabled and @profile is not none)

  if @is_disabled { return :disabled }
  if @profile is none { return :needs_profile }
  if @is_admitted { :member } else { :waiting }
}
