import ./setup

test "the map shows every link, and fits in 80 columns" (seed: u64) {
  invented = setup.invent(seed)
  lines = map(invented).lines().map(line => "{line}")
  shown = lines[0].count("- ") + lines[2].words().count() + lines[4].count("- ")
  expect 2 * shown == invented.town.links.size
  expect lines.all(line => line.size <= 80)
}
