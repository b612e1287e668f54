type Few = Int where 0 <= it <= 2
type Several = Int where 0 <= it <= 9

// `last` needn't be any group's rank, since counts rise and groups merge between pages.
test "a page of a build's groups is the highest of the ranks that are below the last" (
  counts: [(Few, Few); 10],
  last: (Few, Several, Several)?,
  limit: Several,
) {
  var tally = Tally {}, ranks = List<Rank>()
  for group, (of_b1, of_b2) in counts {
    for at in 0..of_b1 + of_b2 {
      build = if at < of_b1 { "b1" } else { "b2" }
      _ = tally.count("{group}", Signature { calls: [] }, build, Moment.epoch())
    }

    if of_b1 > 0 { ranks.push((of_b1, of_b1 + of_b2, "{group}")) }
  }

  bound: Rank? = if last is some((reports, total, group)) {
    (reports, total, "{group}")
  } else {
    none
  }

  if bound is some(top) { ranks.retain(rank => rank < top) }
  expect tally.ranking("b1", bound, limit) == ranks.sorted().last_items(limit).reversed()
}
