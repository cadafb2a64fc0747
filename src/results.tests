import ./causes { Project }
import ./count { count_votes }
import ./samples { after_the_babies, cause, chain_town, exposed_campaign, random_game, take_turn }
import ./town { Club }

// Reads the printed count as a voter would, and works each club's vote out again from it.
test "the printed reasons add up to each club's vote" (seed: u64, choices: [u8; 22]) {
  (campaign, _) = random_game(seed, choices, favors_u_turns: each(false, true))
  blocks = explanation(campaign).split_text("\n\n").map(block => "{block}")
  expect blocks.size == Club.all.size
  var yours = 0, theirs = 0
  for at, club in Club.all {
    var lead = 0, sign = 1
    lines = blocks[at].lines()
    for line in lines[1..] {
      if line.starts_with("  Crake") { sign = -1 }
      if line[8..11].trim().to_int() is some(points) { lead += sign * points }
    }

    members = campaign.setup.town.voters.filter(voter => voter.home == club)
    won = members.count(voter => voter.leaning + lead > 0)
    margin = match lead {
      0 => "level on points"
      1 => "you lead by 1 point"
      -1 => "Crake leads by 1 point"
      _ if lead > 0 => "you lead by {lead} points"
      else => "Crake leads by {-lead} points"
    }

    expect lines[0] == "{club.title}: you {won}, Crake {members.size - won} ({margin})"
    expect lines.all(line => line.size < 80)
    yours += won
    theirs += members.size - won
  }

  voters = campaign.setup.town.voters.size
  winner = if yours > theirs { "You are" } else { "Crake is" }
  expect declaration(campaign.forecast(), "X")
    == "You {yours}, Crake {theirs}, of {voters} voters. {winner} the new mayor of X!"
}

test "a club's reasons name the kiss, the pledge and the contradiction" {
  expect explanation(exposed_campaign()).starts_with("""
    Anglers: you 2, Crake 38 (Crake leads by 9 points)
      You    -2  promised 120k of a 100k budget for band and organ, and isn't
                 believed
      Crake  +2  kissed Ada
             +5  promised a carp pond
    """)
}

test "a U-turn is a reason for the club that wanted it and its second club, once they've heard" {
  var news = News()
  news.announce(:player, cause(:pond, :land(:mill), ally: :choristers))
  for _ in 0..3 { news.pass_night(chain_town()) }
  news.retract(:pond, :beekeepers)
  expect players_reasons(news)
    == ["4 promised a carp pond", "0 did nothing for them", "2 promised a carp pond"]
  for _ in 0..2 { news.pass_night(chain_town()) }
  expect players_reasons(news)
    == ["-2 went back on a carp pond", "0 did nothing for them", "0 went back on a carp pond"]
}

// What the Anglers, the Beekeepers and the Choristers each say of the player.
fn players_reasons(news: News) -> List<Text> {
  count_votes(chain_town(), news, []).clubs[..3].map(vote => {
    reasons(vote, :player, news).map(reason => "{reason.points} {reason.text}").join(", ")
  })
}

test "a second club is only said not to have heard a pledge if it won't have by polling day" (
  seed: u64,
  project: Project,
  days_waited: u8,
) {
  // Crake's pledge comes on any of the last eight days, and the other moves are other pledges.
  var campaign = after_the_babies(seed)
  for _ in 0..2 * (days_waited % 8) {
    other = campaign.legal_moves().first_where(move => move != :promise(project))
    take_turn(edit campaign, other else panic("there's another move"))
  }

  campaign.play(:promise(project))
  ally = campaign.setup.cause(project).ally
  pledge = campaign.news_at_the_polls().pledges.last() else panic("it was just made")
  block = explanation(campaign).split_text("\n\n").list()[Int(ally)].words().list().join(" ")
  expect block.contains("0 promised {project.wording}, but word never got here")
    == not pledge.is_known_to(ally)
}
