test "a seed always gives the same town" (seed: u64) { expect invent(seed) == invent(seed) }

test "a town can't tie, and each club starts out evenly split" (seed: u64) {
  town = invent(seed).town
  expect town.voters.size % 2 == 1
  for club in Club.all {
    supporters = town.voters.count(voter => voter.home == club and voter.leaning > 0)
    expect supporters == town.votes_in(club).ceil_div(2)
  }
}

test "gossip can get from any club to any other" (seed: u64) {
  town = invent(seed).town
  var reached = Set.of([Club.anglers])
  for _ in Club.all {
    for link in town.links {
      if reached.has(link.from) { reached.add(link.to) }
    }
  }

  expect reached.size == club_count
}

test "every project is on offer once, and pleases two clubs" (seed: u64) {
  offered = invent(seed).causes
  expect offered.map(cause => cause.project) == Project.all
  expect offered.all(cause => Club.all.count(club => cause.points_from(club) > 0) == 2)
}
