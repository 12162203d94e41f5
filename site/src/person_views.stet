// How a person is shown, wherever they appear.
import ../../src/person { Profile }

// Gives a line such as "Class of 2015 · Editor · Leeds".
pub fn describe(profile: Profile) -> Text {
  parts: List<Text> = ["Class of {profile.class_year}", profile.occupation, profile.city]
  parts.filter(part => not part.is_blank()).join(" · ")
}
