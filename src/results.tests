import ./causes { Project }
import ./count { count_votes }
import ./samples {
  after_the_babies, cause, chain_town, exposed_campaign, pick_move, play_out, replay,
}
import ./setup

// Reads the printed count as a voter would, and works each club's vote out again from it.
test "the printed reasons add up to each club's vote" (seed: u64, choices: [u8; 22]) {
  var campaign = Campaign(setup.invent(seed)), turns = 0
  favors_u_turns = each(false, true)
  play_out(edit campaign, now => {
    turns += 1
    pick_move(now, choices[turns - 1], favors_u_turns)
  })

  blocks = explanation(campaign).split_text("\n\n").map(block => "{block}")
  expect blocks.size == Club.all.size
  var yours = 0, theirs = 0
  for at, club in Club.all {
    var lead = 0, sign = 1
    lines = blocks[at].lines()
    for line in lines[1..] {
      if line.starts_with("  Crake") { sign = -1 }
      if line[8..11].trim().to_int() is some(points) { lead += sign * points }
    }

    members = campaign.setup.town.voters.filter(voter => voter.home == club)
    won = members.count(voter => voter.leaning + lead > 0)
    margin = match lead {
      0 => "level on points"
      1 => "you lead by 1 point"
      -1 => "Crake leads by 1 point"
      _ if lead > 0 => "you lead by {lead} points"
      else => "Crake leads by {-lead} points"
    }

    expect lines[0] == "{club.title}: you {won}, Crake {members.size - won} ({margin})"
    expect lines.all(line => line.size < 80)
    yours += won
    theirs += members.size - won
  }

  voters = campaign.setup.town.voters.size
  winner = if yours > theirs { "You are" } else { "Crake is" }
  expect declaration(campaign.forecast(), "X")
    == "You {yours}, Crake {theirs}, of {voters} voters. {winner} the new mayor of X!"
}

test "a club's reasons name the kiss, the pledge and the contradiction" {
  expect explanation(exposed_campaign()).starts_with("""
    Anglers: you 2, Crake 38 (Crake leads by 9 points)
      You    -2  promised 120k of a 100k budget for band and organ, and isn't
                 believed
      Crake  +2  kissed Ada
             +5  promised a carp pond
    """)
}

test "a U-turn is a reason for the club that wanted it and its second club, once they've heard" {
  var news = News()
  news.announce(:player, cause(:pond, :land(:mill), ally: :choristers))
  for _ in 0..3 { news.pass_night(chain_town()) }
  news.retract(:pond, :beekeepers)
  expect players_reasons(news)
    == ["4 promised a carp pond", "0 did nothing for them", "2 promised a carp pond"]
  for _ in 0..2 { news.pass_night(chain_town()) }
  expect players_reasons(news)
    == ["-2 went back on a carp pond", "0 did nothing for them", "0 went back on a carp pond"]
}

// What the Anglers, the Beekeepers and the Choristers each say of the player.
fn players_reasons(news: News) -> List<Text> {
  count_votes(chain_town(), news, []).clubs[..3].map(vote => {
    reasons(vote, :player, news).map(reason => "{reason.points} {reason.text}").join(", ")
  })
}

test "a second club is only said not to have heard a pledge if it won't have by polling day" (
  seed: u64,
  project: Project,
  days_waited: u8,
) {
  // Crake's pledge comes on any of the last eight days, and the other moves are other pledges.
  var campaign = after_the_babies(seed)
  for _ in 0..days_waited % 8 {
    for _ in Candidate.all {
      other = campaign.legal_moves().first_where(move => move != :promise(project))
      campaign.play(other else panic("there's another move"))
    }

    campaign.sleep()
  }

  campaign.play(:promise(project))
  ally = campaign.setup.cause(project).ally
  pledge = campaign.news_at_the_polls().pledges.last() else panic("it was just made")
  block = explanation(campaign).split_text("\n\n").list()[Int(ally)].words().list().join(" ")
  expect block.contains("0 promised {project.wording}, but word never got here")
    == not pledge.is_known_to(ally)
}

// The player promises Mill Field at both ends of the chain, and the polls open that many days
// later.
fn aftermath_of_pledges(days_before: Int) -> Text {
  var news = News()
  while news.today < polling_day - days_before { news.pass_night(chain_town()) }
  news.announce(:player, cause(:pond, :land(:mill)))
  news.announce(:player, cause(:ballroom, :land(:mill)))
  while news.today < polling_day { news.pass_night(chain_town()) }
  aftermath(chain_town(), news)
}

test "a contradiction that comes out on polling day is in time, and one a day later isn't" {
  expect aftermath_of_pledges(days_before: 3) == "Every contradiction came out before the vote."
  expect aftermath_of_pledges(days_before: 2) == """
    After the polls close, the gossip goes on.
      You promised Mill Field for pond and ballroom. The Beekeepers are the first
      to smell a rat, 1 day too late.
    """
}

// Every club in the chain has caught Crake out over Mill Field. That many days before the polls, he
// tells the Dancers that the pond is off, which takes three nights to reach the Anglers.
fn aftermath_of_u_turn(days_before: Int) -> Text {
  var news = News()
  news.announce(:rival, cause(:pond, :land(:mill)))
  news.announce(:rival, cause(:ballroom, :land(:mill)))
  while news.today < polling_day - days_before { news.pass_night(chain_town()) }
  news.retract(:pond, :dancers)
  while news.today < polling_day { news.pass_night(chain_town()) }
  aftermath(chain_town(), news)
}

test "a U-turn is an entry just if the club that wanted the cause hasn't heard by polling day" {
  expect aftermath_of_u_turn(days_before: 3) == "Every contradiction came out before the vote."
  expect aftermath_of_u_turn(days_before: 2) == """
    After the polls close, the gossip goes on.
      Crake went back on pond. The Anglers hear of it 1 day too late.
    """
}

test "a pledge that was caught and then forgiven can still get away" {
  var news = News()
  news.announce(:player, cause(:pond, :land(:mill)))
  news.announce(:player, cause(:hives, :land(:mill)))
  news.pass_night(chain_town())
  expect has_caught(news, :anglers, :player, cause(:hives, :land(:mill)))
  news.retract(:pond, :anglers)
  while news.today < polling_day { news.pass_night(chain_town()) }
  news.announce(:player, cause(:railway, :land(:mill)))
  expect secrets(news, :player).map(secret => words.cause_names(secret.uncaught))
    == ["hives and railway"]
}

// The vote and the ending, after Crake and the player have made these moves in turn.
fn finish(seed: u64, moves: Str) -> (Text, Text) {
  campaign = replay(seed, moves)
  vote = declaration(campaign.forecast(), campaign.setup.name)
  (vote.cut_text(", of ").0, aftermath(campaign.setup.town, campaign.news))
}

test "the ending tells of a third pledge for a plot, though the first two were caught" {
  (vote, ending) = finish(7, """
    kiss a, kiss b, kiss c, kiss d, kiss e, kiss h, promise lights, promise band
    promise pond, promise hall, promise clover, meet g d, meet a d, promise manure
    promise pitch, promise museum, promise orchard, promise clock
    promise ballroom, promise pageant, meet a e, promise trout
    """)
  expect vote == "You 84, Crake 167"
  expect ending == """
    After the polls close, the gossip goes on.
      Crake promised Mill Field for pitch, orchard and ballroom, and got away with
      ballroom. The Anglers are the first to smell a rat, 1 day too late.
    """
}

test "the ending has an entry for the budget, and then one for a plot" {
  (vote, ending) = finish(3, """
    kiss g, kiss h, kiss b, kiss c, kiss d, kiss e, promise pageant, promise railway
    meet a b, promise museum, promise pond, promise hall, promise manure, promise organ
    meet c d, promise pitch, promise hives, meet f h, promise orchard, meet c f
    promise clover, promise band
    """)
  expect vote == "You 69, Crake 174"
  expect ending == """
    After the polls close, the gossip goes on.
      Crake promised 150k of a 100k budget for pageant, manure and clover, and got
      away with manure. The Dancers are the first to smell a rat, 3 days too late.
      Crake promised Goose Green for hives and orchard. The Historians are the
      first to smell a rat, 3 days too late.
    """
}

test "the ending says that everything came out when no pledge got away" {
  (vote, ending) = finish(0, """
    kiss d, kiss e, kiss a, kiss h, kiss b, kiss g, meet a b, promise pageant
    promise trout, promise hall, promise clover, promise organ, promise railway, promise pond
    promise museum, promise manure, meet c g, promise orchard, promise ballroom, meet d h
    promise hives, meet b d
    """)
  expect vote == "You 97, Crake 126"
  expect ending == "Every contradiction came out before the vote."
}
