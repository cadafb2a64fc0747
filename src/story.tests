import ./causes { Project }
import ./samples { after_the_babies, cause, chain_town, exposed_campaign, sleep_if_night }
import ./setup

fn tell(edit campaign: Campaign, move: Move) -> Text {
  before = copy campaign
  :turn(candidate) = campaign.stage else panic("it's nobody's turn")
  campaign.play(move)
  text = move_made(candidate, move, before, campaign)
  sleep_if_night(edit campaign)
  text
}

test "the last kiss is pointed out" {
  var campaign = Campaign(setup.invent(1))
  told = campaign.babies_left().map(baby => tell(edit campaign, :kiss(baby)))
  expect told[0] == "Crake kisses Ada, who takes the bait. The Anglers melt."
  expect told.count(text => text.contains("last baby")) == 1 and told[5].contains("last baby")
}

test "a pledge gives its cost, and a meeting says what it exposed" {
  var campaign = after_the_babies(1)
  expect tell(edit campaign, :promise(:pond))
    == "Crake promises the Anglers a carp pond, on Goose Green."
  expect tell(edit campaign, :promise(:band))
    == "You promise the Dancers a live band every Saturday, for 50k."
  _ = tell(edit campaign, :promise(:hall))
  _ = tell(edit campaign, :promise(:organ))

  // Gossip told the Choristers overnight, so it's only news to the Dancers.
  expect tell(edit campaign, :meet(:dancers, :choristers)) == """
    Crake brings the Dancers and the Choristers together. They talk about Crake's
    hall and your organ.
      ! The Dancers find that you promised 120k of a 100k budget for band and
        organ!
    """
}

test "an ally's approval is told once, on the morning that it hears" {
  var news = News(), mornings = List<List<Text>>()
  news.announce(:rival, cause(:pond, :land(:mill), ally: :choristers))
  for _ in 0..4 {
    before = copy news
    news.pass_night(chain_town())
    mornings.push(reactions(before, news))
  }

  expect mornings == [[], [], ["  + The Choristers hear of Crake's pond, and approve."], []]
}

test "a meeting with no news to swap says so" {
  var campaign = after_the_babies(1)
  expect tell(edit campaign, :meet(:anglers, :dancers))
    == "Crake brings the Anglers and the Dancers together. They talk about the weather."
}

test "clubs that find the same contradiction share a line" {
  var news = News()
  news.announce(:rival, cause(:pond, :land(:mill)))
  news.announce(:rival, cause(:hall, :land(:mill)))
  before = copy news
  news.hold_meeting(:anglers, :choristers)
  expect reactions(before, news) == [
    "  ! The Anglers and Choristers find that Crake promised Mill Field for pond and\n    hall!",
  ]
}

// Crake has promised Mill Field for each of these, and every club in the chain has heard.
fn overbuilt(projects: [Project]) -> News {
  var news = News()
  for project in projects {
    news.announce(:rival, cause(project, :land(:mill), ally: :anglers))
  }

  for _ in 0..4 { news.pass_night(chain_town()) }
  news
}

test "clubs that hear a U-turn together share a line, and a pledge that they knew isn't news" {
  var news = overbuilt([:hives, :hall])
  before = copy news
  news.retract(:hall, :beekeepers)
  news.pass_night(chain_town())
  expect reactions(before, news) == [
    "  ~ The Anglers, Beekeepers and Choristers hear that Crake went back on hall.",
    "  + The Anglers, Beekeepers and Choristers forgive Crake over Mill Field.",
  ]
}

test "a contradiction that a U-turn only shrinks is neither found again nor forgiven" {
  var news = overbuilt([:hives, :hall, :ballroom])
  before = copy news
  news.retract(:hall, :dancers)
  expect reactions(before, news) == ["  ~ The Dancers hear that Crake went back on hall."]
}

test "a club that hears a U-turn and a new contradiction together finds it, and doesn't forgive" {
  var news = overbuilt([:hives, :hall])
  news.retract(:hall, :dancers)
  news.announce(:rival, cause(:ballroom, :land(:mill)))
  expect news_to_swap(news, :anglers, :dancers) == ["Crake's U-turn on hall", "Crake's ballroom"]
  before = copy news
  news.hold_meeting(:anglers, :dancers)
  expect reactions(before, news) == [
    "  ~ The Anglers hear that Crake went back on hall.",
    "  ! The Anglers find that Crake promised Mill Field for hives and ballroom!",
  ]
}

test "a second club that hears a pledge along with its U-turn doesn't approve" {
  var news = News()
  news.announce(:player, cause(:pond, :land(:mill), ally: :dancers))
  news.retract(:pond, :anglers)
  expect news_to_swap(news, :anglers, :dancers) == ["your pond", "your U-turn on pond"]
  before = copy news
  news.hold_meeting(:anglers, :dancers)
  expect reactions(before, news) == ["  ~ The Dancers hear that you went back on pond."]
}

// Without the U-turn, all eight clubs have the player caught out on polling day. With it, only
// the Choristers and the Dancers ever will have: the rest hear it no later than the second pledge.
test "a preview only says that a club forgives if it will have had something to forgive" {
  before = exposed_campaign()
  var after = copy before
  after.play(:retract(:band, :choristers))
  expect preview(before, after).cut('\n').1 == """
      ~ The Anglers, Beekeepers, Choristers, Dancers, Engineers, Footballers,
        Gardeners and Historians hear that you went back on band.
      + The Choristers and Dancers forgive you over the budget.
    """
}
