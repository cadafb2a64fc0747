// Explains a count, and declares the winner.
import ./campaign { Campaign }
import ./count { ClubVote, Count }
import ./news { Candidate, News }
import ./opinion { contradiction_penalty, kiss_points, u_turn_points }
import ./words

data Reason { points: Int, text: Text }

// Gives each club's vote with its reasons, as they'd be on polling day.
pub fn explanation(campaign: Campaign) -> Text {
  news = campaign.news_at_the_polls()
  campaign.forecast().clubs.map(vote => explain_club(vote, news)).join("\n\n")
}

fn explain_club(vote: ClubVote, news: News) -> Text {
  proved require vote.of_player.club == vote.club and vote.of_rival.club == vote.club

  split = "you {vote.for_player}, Crake {vote.for_rival}"
  var lines: List<Text> = ["{vote.club.title}: {split} ({describe_lead(vote.lead())})"]
  for candidate in Candidate.all {
    for at, reason in reasons(vote, candidate, news) {
      who = if at == 0 { words.name(candidate) } else { "" }
      label = "  {who.pad_end(5)} {words.signed(reason.points).pad_start(3)}  "
      lines.push(words.wrapped(reason.text, label))
    }
  }

  lines.join("\n")
}

fn describe_lead(lead: Int) -> Text {
  if lead == 0 { return "level on points" }
  points = lead.abs().with_noun("point", "points")
  if lead > 0 { "you lead by {points}" } else { "Crake leads by {points}" }
}

fn reasons(vote: ClubVote, candidate: Candidate, news: News) -> List<Reason> {
  proved require vote.of_player.club == vote.club and vote.of_rival.club == vote.club

  // The reasons add up to the points that the vote went by.
  claim result.sum(reason => reason.points)
    == if candidate == :player { vote.of_player.points() } else { vote.of_rival.points() }

  club = vote.club
  opinion = vote.opinion_of(candidate)
  var found = List<Reason>()
  if opinion.kissed_baby {
    found.push(Reason { points: kiss_points, text: "kissed {club.baby}" })
  }

  for cause in opinion.believed {
    points = cause.points_from(club)
    if points > 0 {
      found.push(Reason { points, text: "promised {cause.project.wording}" })
    }
  }

  for conflict in opinion.contradictions {
    text = "promised {words.contradiction(conflict)}, and isn't believed"
    found.push(Reason { points: -contradiction_penalty, text })
  }

  for cause in opinion.u_turns {
    if cause.project.club == club or cause.ally == club {
      text = "went back on {cause.project.wording}"
      found.push(Reason { points: u_turn_points(cause, club), text })
    }
  }

  for pledge in news.pledges {
    if pledge.candidate == candidate
        and pledge.cause.ally == club
        and not pledge.is_known_to(club) {
      found.push(Reason {
        points: 0,
        text: "promised {pledge.cause.project.wording}, but word never got here",
      })
    }
  }

  if found.is_empty() {
    found.push(Reason { points: 0, text: "did nothing for them" })
  }

  found
}

pub fn declaration(count: Count, town_name: Str) -> Text {
  // Whoever has more votes is named as the mayor.
  claim if count.votes_for(:player) > count.votes_for(:rival) {
    result.ends_with("You are the new mayor of {town_name}!")
  }

  claim if count.votes_for(:rival) > count.votes_for(:player) {
    result.ends_with("Crake is the new mayor of {town_name}!")
  }

  yours = count.votes_for(:player)
  theirs = count.votes_for(:rival)
  winner = if yours > theirs { "You are" } else { "Crake is" }
  "You {yours}, Crake {theirs}, of {yours + theirs} voters. {winner} the new mayor of {town_name}!"
}
