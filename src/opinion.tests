import ./causes { Price, Project }
import ./samples { cause, chain_town }

fn points(club: Club, news: News) -> Int { opinion_of(:player, club, news, []).points() }

test "a kiss counts with the baby's club, for the one who gave it" {
  kisses = [Kiss { candidate: :rival, club: :dancers }]
  expect opinion_of(:rival, :dancers, News(), kisses).points() == 2
  expect opinion_of(:player, :dancers, News(), kisses).points() == 0
  expect opinion_of(:rival, :anglers, News(), kisses).points() == 0
}

test "an ally is only pleased once it hears" {
  var news = News()
  news.announce(:player, cause(:pond, :land(:mill), ally: :beekeepers))
  expect points(:anglers, news) == 4 and points(:beekeepers, news) == 0
  news.pass_night(chain_town())
  expect points(:anglers, news) == 4 and points(:beekeepers, news) == 2
}

test "a plot that's promised twice is punished club by club, as the two pledges meet" {
  var news = News(), days = List<List<Int>>()
  news.announce(:player, cause(:pond, :land(:mill)))
  news.announce(:player, cause(:ballroom, :land(:mill)))
  for _ in 1..=5 {
    days.push(Club.all[..5].map(club => points(club, news)))
    news.pass_night(chain_town())
  }

  expect days
    == [[4, 0, 0, 4, 0], [4, 0, 0, 4, 0], [4, 0, 0, 4, 0], [4, -2, -2, 4, 0], [-2, -2, -2, -2, 0]]
}

test "an overspent budget is punished only when the last pledge that it takes is heard" {
  var news = News()
  for project in [Project.trout, :clock, :manure] {
    news.announce(:player, cause(project, :money(40)))
  }

  news.announce(:player, cause(:pond, :land(:mill)))
  news.hold_meeting(:anglers, :engineers)
  expect points(:anglers, news) == 8
  news.hold_meeting(:anglers, :gardeners)
  expect points(:anglers, news) == 2  // The pond is still believed.
  expect points(:engineers, news) == 4
}

test "two candidates' pledges never conflict with each other" {
  var news = News()
  news.announce(:player, cause(:pond, :land(:mill)))
  news.announce(:rival, cause(:hives, :land(:mill)))
  news.hold_meeting(:anglers, :beekeepers)
  expect opinion_of(each(Candidate.all), :anglers, news, []).contradictions.is_empty()
}

test "a U-turn costs the pledge's points, and two more with its own club, as each club hears" {
  var news = News(), days = List<List<Int>>()
  news.announce(:player, cause(:pond, :land(:mill), ally: :beekeepers))
  for _ in 0..3 { news.pass_night(chain_town()) }
  news.retract(:pond, :choristers)
  for _ in 0..4 {
    days.push(Club.all[..3].map(club => points(club, news)))
    news.pass_night(chain_town())
  }

  expect days == [[4, 2, 0], [4, 0, 0], [-2, 0, 0], [-2, 0, 0]]
}

test "a club that hears a U-turn forgives just if the rest fit" {
  (price, expected) = each((Price(60), 4), (Price(61), -2))
  var news = News()
  news.announce(:player, cause(:trout, :money(40)))
  news.announce(:player, cause(:clock, :money(price)))
  news.announce(:player, cause(:manure, :money(70)))
  news.hold_meeting(:engineers, :gardeners)
  news.hold_meeting(:anglers, :engineers)
  news.retract(:manure, :anglers)
  expect points(:anglers, news) == expected
  expect points(:engineers, news) == -2
}
