// Facts about the network: who is a member, who knows whom, who advises and who has room. The rules
// and the routing both use these, so only their own claims would notice a slip in one.
part of state

pub fn State.is_member(self, id: Str) -> Bool {
  claim result
    == (@people.row(id) is some(saved)
      and saved.is_admitted
      and not saved.is_disabled
      and saved.profile is not none)

  @people.get(id) is some(found) and found.standing() == :member
}

pub fn State.are_acquainted(self, one: Str, other: Str) -> Bool {
  spec is_mutual = @knows.row((one, other)) is some(true) and @knows.row((other, one)) is some(true)
  claim result == (is_mutual and @is_member(one) and @is_member(other))

  @knows.get((one, other)) == true
    and @knows.get((other, one)) == true
    and @is_member(one)
    and @is_member(other)
}

// Whether each of these people is acquainted with the next.
pub fn State.is_line_of_friends(self, people: [Text]) -> Bool {
  claim result == every i in 1..people.size { @are_acquainted(people[i - 1], people[i]) }

  for i in 1..people.size {
    if not @are_acquainted(people[i - 1], people[i]) { return false }
  }

  true
}

pub fn State.advises(self, id: Str, field: CareerField) -> Bool {
  claim result
    == (@is_member(id)
      and @people.row(id)?.profile is some(saved)
      and saved.is_advising
      and saved.fields.has(field))

  profile = @people.get(id)?.profile else return false
  @is_member(id) and profile.is_advising and profile.fields.has(field)
}

// How long a request is in the count of someone whom it has reached, whatever becomes of it.
const time_counted = 24h * 30

// A search needs the count of everyone whom it reaches, so this reads none of their requests.
pub fn State.count_of(self, id: Str, now: Moment) -> Int {
  @requests.all_by(it => it.reached_at).under(id).after((id, now - time_counted)).count()
}

pub fn State.has_room(self, id: Str, now: Moment) -> Bool {
  claim result == (@people.row(id)?.profile is some(saved) and @count_of(id, now) < saved.limit)

  profile = @people.get(id)?.profile else return false
  @count_of(id, now) < profile.limit
}

// This is `has_room` for the rules' proofs. They'd otherwise have to show that the store's count
// can't panic.
pub spec fn State.is_known_to_have_room(self, id: Str, now: Moment) -> Bool {
  @has_room(id, now) returns _ and @has_room(id, now)
}
