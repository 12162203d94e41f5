// Finds members by name, for a request's list. Enter takes the first who is offered, so a poor
// match there would keep the request from the wrong person.
import calls
import text_search
import unicode
import server/backend { User }
import ./access
import ./cards { Card, card_of }
import ./searching
import ./state { State }

const usual_count = 25

// `has_more` says whether anyone who matches is left out.
pub data Suggestions { cards: List<Card>, has_more: Bool }

export query suggest(user: User, db: State, typed: Text) -> Suggestions {
  me = access.member(db, user)
  searching.check_size(typed.size)

  search = Search(typed)
  var found = searching.other_members(db, me).filter_map(id => search.match_of(card_of(db, me, id)))
  found.sort_by(it => (Int(it.fit), it.plain_name[..]))

  // Everyone whose whole name was typed is offered, since even a year may not tell them apart.
  count = max(usual_count, found.count(it => it.fit != :part_of_name))
  Suggestions {
    cards: found[..min(count, found.size)].map(it => it.card),
    has_more: found.size > count,
  }
}

data Match { card: Card, plain_name: Text, fit: Fit }

// How much of someone's name was typed, from the best fit to the worst.
type Fit = name_as_spelled | whole_name | name_and_year | part_of_name

type Search { spelling: Text, words: List<Text>, distinct_words: List<Text> }

fn Search.new(typed: Str) -> Search {
  words = plain_words(typed)
  Search { spelling: spelling_of(typed), distinct_words: Set.of(words).keys(), words }
}

fn Search.match_of(self, card: Card) -> Match? {
  (plain_name, year) = (text_search.fold(card.name), Text("{card.class_year}"))
  if not @distinct_words.all(word => plain_name.contains(word) or word == year) { return none }
  Match { card, plain_name, fit: @fit(card) }
}

fn Search.fit(self, card: Card) -> Fit {
  (name, year) = (plain_words(card.name), plain_words("{card.class_year}"))
  if @words == name {
    return if @spelling == spelling_of(card.name) { :name_as_spelled } else { :whole_name }
  }

  if @words == name + year or @words == year + name { :name_and_year } else { :part_of_name }
}

fn plain_words(text: Str) -> List<Text> {
  unicode.words(text_search.fold(text)).map(word => Text(word))
}

// This keeps the accents, which are all that tells some names apart.
fn spelling_of(name: Str) -> Text { unicode.name_key(unicode.words(name).join(" ")) }
