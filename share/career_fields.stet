// The fields that alumni work in and ask about. Profiles and requests save these, so don't remove
// or rename one.
pub table CareerField | label: Str {
  academia            | "Academia and research"
  architecture        | "Architecture"
  arts                | "Arts and culture"
  climate             | "Climate and energy"
  consulting          | "Consulting"
  data_science        | "Data science"
  design              | "Design"
  education           | "Education"
  engineering         | "Engineering"
  finance             | "Finance"
  government          | "Government and policy"
  hospitality         | "Food and hospitality"
  journalism          | "Journalism"
  law                 | "Law"
  marketing           | "Marketing"
  medicine            | "Medicine and health"
  nonprofits          | "Nonprofits"
  publishing          | "Publishing"
  software            | "Software"
  startups            | "Starting a business"
}
