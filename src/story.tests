import ./samples { after_the_babies, cause, chain_town }
import ./setup

fn tell(edit campaign: Campaign, move: Move) -> Text {
  before = copy campaign
  :turn(candidate) = campaign.stage else panic("it's nobody's turn")
  campaign.play(move)
  text = move_made(candidate, move, before, campaign)
  if campaign.stage == :night { campaign.sleep() }
  text
}

test "the last kiss is pointed out" {
  var campaign = Campaign(setup.invent(1))
  told = campaign.babies_left().map(baby => tell(edit campaign, :kiss(baby)))
  expect told[0] == "Crake kisses Ada, who takes the bait. The Anglers melt."
  expect told.count(text => text.contains("last baby")) == 1 and told[5].contains("last baby")
}

test "a pledge gives its cost, and a meeting says what it exposed" {
  var campaign = after_the_babies(1)
  expect tell(edit campaign, :promise(:pond))
    == "Crake promises the Anglers a carp pond, on Goose Green."
  expect tell(edit campaign, :promise(:band))
    == "You promise the Dancers a live band every Saturday, for 50k."
  _ = tell(edit campaign, :promise(:hall))
  _ = tell(edit campaign, :promise(:organ))

  // Gossip told the Choristers overnight, so it's only news to the Dancers.
  expect tell(edit campaign, :meet(:dancers, :choristers)) == """
    Crake brings the Dancers and the Choristers together. They talk about Crake's
    hall and your organ.
      ! The Dancers find that you promised 120k of a 100k budget for band and
        organ!
    """
}

test "an ally's approval is told once, on the morning that it hears" {
  var news = News(), mornings = List<List<Text>>()
  news.announce(:rival, cause(:pond, :land(:mill), ally: :choristers))
  for _ in 0..4 {
    before = copy news
    news.pass_night(chain_town())
    mornings.push(reactions(before, news))
  }

  expect mornings == [[], [], ["  + The Choristers hear of Crake's pond, and approve."], []]
}

test "a meeting with no news to swap says so" {
  var campaign = after_the_babies(1)
  expect tell(edit campaign, :meet(:anglers, :dancers))
    == "Crake brings the Anglers and the Dancers together. They talk about the weather."
}

test "clubs that find the same contradiction share a line" {
  var news = News()
  news.announce(:rival, cause(:pond, :land(:mill)))
  news.announce(:rival, cause(:hall, :land(:mill)))
  before = copy news
  news.hold_meeting(:anglers, :choristers)
  expect reactions(before, news) == [
    "  ! The Anglers and Choristers find that Crake promised Mill Field for pond and\n    hall!",
  ]
}
