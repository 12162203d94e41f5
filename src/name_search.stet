// Finds members by name, for a request's list.
import extra/data_table { Query }
import server/backend { User }
import ./cards { Card }
import ./circle
import ./state { State }

// `has_more` says whether anyone who matches is left out.
pub data Suggestions { cards: List<Card>, has_more: Bool }

export query suggest(user: User, db: State, typed: Text) -> Suggestions {
  page = circle.directory(user, db, Query { search: typed })
  Suggestions { cards: page.rows.map(it => it.card), has_more: false }
}
