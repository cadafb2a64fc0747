fn costing(costs: [Cost]) -> List<Cause> {
  costs.map(cost => Cause { project: :trout, cost, delight: 4, ally: :dancers })
}

fn overdrawn(costs: [Cost]) -> List<Resource> {
  conflicts_among(costing(costs)).map(conflict => conflict.resource)
}

test "the whole budget can be spent, but not a thousand more" {
  expect overdrawn([]) == []
  expect overdrawn([:money(60), :money(40)]) == []
  expect overdrawn([:money(60), :money(41)]) == [:treasury]
}

test "three pledges can conflict though any two of them fit" {
  expect overdrawn([:money(40), :money(40)]) == []
  expect overdrawn([:money(40), :money(40), :money(40)]) == [:treasury]
}

test "each plot can be built on once" {
  expect overdrawn([:land(:mill), :land(:green), :money(100)]) == []
  expect overdrawn([:land(:green), :land(:mill), :land(:green)]) == [:plot(:green)]
}

test "a conflict holds all the causes that draw on its resource, and no others" (
  costs: List<Cost>,
) {
  causes = costing(costs)
  for conflict in conflicts_among(causes) {
    expect conflict.causes == causes.filter(cause => cause.resource() == conflict.resource)
  }
}

test "a cause pleases its own club and its ally" {
  cause = Cause { project: :pond, cost: :land(:mill), delight: 5, ally: :dancers }
  expect Club.all.map(club => cause.points_from(club)) == [5, 0, 0, 2, 0, 0, 0, 0]
}
