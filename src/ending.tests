import ./opinion { has_caught }
import ./results { declaration }
import ./samples { cause, chain_town, replay }

// The player promises Mill Field at both ends of the chain, and the polls open that many days
// later.
fn aftermath_of_pledges(days_before: Int) -> Text {
  var news = News()
  while news.today < polling_day - days_before { news.pass_night(chain_town()) }
  news.announce(:player, cause(:pond, :land(:mill)))
  news.announce(:player, cause(:ballroom, :land(:mill)))
  while news.today < polling_day { news.pass_night(chain_town()) }
  aftermath(chain_town(), news)
}

test "a contradiction that comes out on polling day is in time, and one a day later isn't" {
  expect aftermath_of_pledges(days_before: 3) == "Every contradiction came out before the vote."
  expect aftermath_of_pledges(days_before: 2) == """
    After the polls close, the gossip goes on.
      You promised Mill Field for pond and ballroom. The Beekeepers are the first
      to smell a rat, 1 day too late.
    """
}

// Every club in the chain has caught Crake out over Mill Field. That many days before the polls, he
// tells the Dancers that the pond is off, which takes three nights to reach the Anglers.
fn aftermath_of_u_turn(days_before: Int) -> Text {
  var news = News()
  news.announce(:rival, cause(:pond, :land(:mill)))
  news.announce(:rival, cause(:ballroom, :land(:mill)))
  while news.today < polling_day - days_before { news.pass_night(chain_town()) }
  news.retract(:pond, :dancers)
  while news.today < polling_day { news.pass_night(chain_town()) }
  aftermath(chain_town(), news)
}

test "a U-turn is an entry just if the club that wanted the cause hasn't heard by polling day" {
  expect aftermath_of_u_turn(days_before: 3) == "Every contradiction came out before the vote."
  expect aftermath_of_u_turn(days_before: 2) == """
    After the polls close, the gossip goes on.
      Crake went back on pond. The Anglers hear of it 1 day too late.
    """
}

test "a pledge that was caught and then forgiven can still get away" {
  var news = News()
  news.announce(:player, cause(:pond, :land(:mill)))
  news.announce(:player, cause(:hives, :land(:mill)))
  news.pass_night(chain_town())
  expect has_caught(news, :anglers, :player, cause(:hives, :land(:mill)))
  news.retract(:pond, :anglers)
  while news.today < polling_day { news.pass_night(chain_town()) }
  news.announce(:player, cause(:railway, :land(:mill)))
  expect secrets(news, :player) is [:getaway(_, uncaught)]
    and words.cause_names(uncaught) == "hives and railway"
}

// The vote and the ending, after Crake and the player have made these moves in turn.
fn replayed_result(seed: u64, moves: Str) -> (Text, Text) {
  campaign = replay(seed, moves)
  vote = declaration(campaign.forecast(), campaign.setup.name)
  (vote.cut_text(", of ").0, aftermath(campaign.setup.town, campaign.news))
}

test "the ending tells of a third pledge for a plot, though the first two were caught" {
  (vote, ending) = replayed_result(7, """
    kiss a, kiss b, kiss c, kiss d, kiss e, kiss h, promise lights, promise band
    promise pond, promise hall, promise clover, meet g d, meet a d, promise manure
    promise pitch, promise museum, promise orchard, promise clock
    promise ballroom, promise pageant, meet a e, promise trout
    """)
  expect vote == "You 84, Crake 167"
  expect ending == """
    After the polls close, the gossip goes on.
      Crake promised Mill Field for pitch, orchard and ballroom, and got away with
      ballroom. The Anglers are the first to smell a rat, 1 day too late.
    """
}

test "the ending has an entry for the budget, and then one for a plot" {
  (vote, ending) = replayed_result(3, """
    kiss g, kiss h, kiss b, kiss c, kiss d, kiss e, promise pageant, promise railway
    meet a b, promise museum, promise pond, promise hall, promise manure, promise organ
    meet c d, promise pitch, promise hives, meet f h, promise orchard, meet c f
    promise clover, promise band
    """)
  expect vote == "You 69, Crake 174"
  expect ending == """
    After the polls close, the gossip goes on.
      Crake promised 150k of a 100k budget for pageant, manure and clover, and got
      away with manure. The Dancers are the first to smell a rat, 3 days too late.
      Crake promised Goose Green for hives and orchard. The Historians are the
      first to smell a rat, 3 days too late.
    """
}

test "the ending says that everything came out when no pledge got away" {
  (vote, ending) = replayed_result(0, """
    kiss d, kiss e, kiss a, kiss h, kiss b, kiss g, meet a b, promise pageant
    promise trout, promise hall, promise clover, promise organ, promise railway, promise pond
    promise museum, promise manure, meet c g, promise orchard, promise ballroom, meet d h
    promise hives, meet b d
    """)
  expect vote == "You 97, Crake 126"
  expect ending == "Every contradiction came out before the vote."
}
