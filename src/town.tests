test "the more members two clubs share, the faster gossip crosses, in both directions" {
  (shared, nights) = each((1, 4), (2, 3), (3, 2), (4, 1), (9, 1))
  town = Town(List.filled(shared, Voter { home: :anglers, second: :dancers }))
  expect town.nights_between(:anglers, :dancers) == nights
  expect town.nights_between(:dancers, :anglers) == nights
  expect town.links.size == 2
}

test "clubs with no member in common have no link" {
  town = Town([Voter { home: :anglers }, Voter { home: :dancers }])
  expect town.links.is_empty() and town.nights_between(:anglers, :dancers) is none
}

test "a member of two clubs votes with one" {
  town = Town([Voter { home: :anglers, second: :dancers }])
  expect town.votes_in(:anglers) == 1 and town.votes_in(:dancers) == 0
}
