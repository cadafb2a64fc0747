import ./samples { cause, chain_town }
import ./setup
import ./town { Voter }

fn News.days_heard(self, at: Int) -> List<Size?> { copy @pledges[at].word.days_heard }

fn News.days_u_turn_heard(self, at: Int) -> List<Size?> { copy @pledges[at].u_turn.days_heard }

test "gossip goes link by link, and never reaches a club that shares no member" {
  var news = News()
  news.announce(:player, cause(:pond, :land(:mill)))
  for _ in 0..30 { news.pass_night(chain_town()) }
  expect news.days_heard(0) == [1, 2, 4, 5, none, none, none, none]
}

test "a meeting passes on both candidates' pledges, and gossip goes on from there" {
  var news = News()
  news.announce(:player, cause(:railway, :land(:mill)))
  news.announce(:rival, cause(:band, :money(40)))
  news.hold_meeting(:dancers, :engineers)
  news.pass_night(chain_town())
  expect news.days_heard(0) == [none, none, 2, 1, 1, none, none, none]
  expect news.days_heard(1) == [none, none, 2, 1, 1, none, none, none]
  expect news.counted_by(:choristers, :rival) == [cause(:band, :money(40))]
  expect news.counted_by(:anglers, :rival) == []
}

test "a meeting doesn't pass on what's promised after it" {
  var news = News()
  news.hold_meeting(:engineers, :gardeners)
  news.announce(:player, cause(:railway, :land(:mill)))
  news.pass_night(chain_town())
  expect not news.pledges[0].is_known_to(:gardeners)
}

test "a U-turn starts at the club that's told, and travels by gossip and at meetings" {
  var news = News()
  news.announce(:player, cause(:pond, :land(:mill)))
  news.announce(:player, cause(:trout, :money(40)))
  news.pass_night(chain_town())
  news.retract(:pond, :beekeepers)
  expect news.days_u_turn_heard(0) == [none, 2, none, none, none, none, none, none]
  for _ in 0..4 { news.pass_night(chain_town()) }
  news.hold_meeting(:gardeners, :dancers)
  expect news.days_u_turn_heard(0) == [3, 2, 4, 5, none, none, 6, none]
  expect news.days_heard(0) == [1, 2, 4, 5, none, none, 6, none]
  expect not news.pledges[1].is_retracted()
}

test "a retracted pledge leaves the platform at once, but counts with a club until it hears" {
  var news = News()
  pond = cause(:pond, :land(:mill))
  news.announce(:player, pond)
  news.pass_night(chain_town())
  news.retract(:pond, :beekeepers)
  expect news.platform(:player) == []
  expect news.counted_by(:anglers, :player) == [pond]
  expect news.u_turns_heard_by(:anglers, :player) == []
  expect news.counted_by(:beekeepers, :player) == []
  expect news.u_turns_heard_by(:beekeepers, :player) == [pond]
  expect news.u_turns_heard_by(:beekeepers, :rival) == []
}

// The pond is promised to the Anglers on day 1, and is retracted there after this many nights.
fn pond_retracted(town: Town, nights: Int) -> News {
  var news = News()
  news.announce(:player, cause(:pond, :land(:mill)))
  for _ in 0..nights { news.pass_night(town) }
  news.retract(:pond, :anglers)
  news
}

fn anglers_and_dancers(shared: Size) -> Town {
  Town(List.filled(shared, Voter { home: :anglers, second: :dancers }))
}

test "a U-turn takes one night less than a pledge, though never less than one" {
  (shared, nights) = each((1, 3), (2, 2), (3, 1), (4, 1))
  town = anglers_and_dancers(Size(shared))
  var news = pond_retracted(town, nights: each(1, 9))
  made = news.today
  for _ in 0..5 { news.pass_night(town) }
  expect news.pledges[0].u_turn.heard_on(:dancers) == Size(made + nights)
}

test "a U-turn that catches up with its pledge travels with it, and doesn't hurry it" {
  var news = pond_retracted(chain_town(), nights: 0)
  for _ in 0..9 { news.pass_night(chain_town()) }
  expect news.days_heard(0) == [1, 2, 4, 5, none, none, none, none]
  expect news.days_u_turn_heard(0) == news.days_heard(0)
}

test "a U-turn waits a night for its pledge, unless a meeting has brought the pledge in time" {
  (meeting_day, arrival) = each((3, 4), (4, 5))
  town = anglers_and_dancers(1)
  var news = News()
  news.announce(:player, cause(:pond, :land(:mill)))
  news.hold_meeting(:anglers, :gardeners)
  news.retract(:pond, :anglers)
  for _ in 0..9 {
    if news.today == meeting_day { news.hold_meeting(:gardeners, :dancers) }
    news.pass_night(town)
  }

  expect news.pledges[0].heard_on(:dancers) == Size(meeting_day)
  expect news.pledges[0].u_turn.heard_on(:dancers) == Size(arrival)
}

// Works out the quickest way between every two clubs from the membership lists alone.
fn shortest_nights(town: Town) -> List<List<Int>> {
  far = 1000
  var nights = Club.all.map(a => Club.all.map(b => {
    shared = town.voters.count(
      v => (v.home, v.second) == (a, some(b)) or (v.home, v.second) == (b, some(a))
    )
    if a == b { 0 } else if shared == 0 { far } else { max(5 - shared, 1) }
  }))

  for via in 0..club_count {
    for a in 0..club_count {
      for b in 0..club_count {
        nights[a][b] = min(nights[a][b], nights[a][via] + nights[via][b])
      }
    }
  }

  nights
}

test "gossip takes exactly as long as the quickest chain of shared members" (
  seed: u64,
  project: Project,
) {
  town = setup.invent(seed).town
  var news = News()
  news.announce(:rival, cause(project, :money(10)))
  for _ in 0..30 { news.pass_night(town) }
  nights = shortest_nights(town)[Int(project.club)]
  for club in Club.all {
    expect news.pledges[0].heard_on(club) == Size(1 + nights[Int(club)])
  }
}
