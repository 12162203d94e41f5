// A slow model of the search, which shares no code with it. It takes a network as `network_of`
// does.
import ./tables { Initial }

// Gives the number of people in the shortest chain.
pub fn slow_shortest(pairs: Str, ends: Str, refusers: Str, asker: Str) -> Int? {
  every_chain(pairs, ends, refusers, asker).map(chain => chain.size).min()
}

// Tries every way on from `path`.
pub fn every_chain(pairs: Str, ends: Str, refusers: Str, path: Str) -> List<Text> {
  last = path[path.size - 1..]
  if ends.contains(last) { return [path] }
  onward = Initial.all.map(it => Text(it.name)).filter(next => {
    (pairs.contains("{last}{next}") or pairs.contains("{next}{last}"))
      and not path.contains(next)
      and not refusers.contains(next)
  })

  onward.flat_map(next => every_chain(pairs, ends, refusers, "{path}{next}"))
}
