// Turns the clubs' opinions into votes.
import ./news { Candidate, News }
import ./opinion { Kiss, Opinion, opinion_of }
import ./town { Club, Town, Voter }

pub data ClubVote {
  club: Club,
  of_player: Opinion,
  of_rival: Opinion,
  for_player: Int,
  for_rival: Int,
}

// How many points the player is ahead by in this club.
pub fn ClubVote.lead(self) -> Int {
  claim result + @of_rival.points() == @of_player.points()

  @of_player.points() - @of_rival.points()
}

pub fn ClubVote.opinion_of(self, candidate: Candidate) -> read Opinion {
  if candidate == :player { @of_player } else { @of_rival }
}

pub data Count { clubs: List<ClubVote> }

pub fn Count.votes_for(self, candidate: Candidate) -> Int {
  claim result
    == @clubs.sum(vote => if candidate == :player { vote.for_player } else { vote.for_rival })

  match candidate {
    :player => @clubs.sum(vote => vote.for_player)
    :rival => @clubs.sum(vote => vote.for_rival)
  }
}

// This is negative for a candidate who's behind.
pub fn Count.majority_of(self, candidate: Candidate) -> Int {
  spec margin = @clubs.sum(vote => vote.for_player) - @clubs.sum(vote => vote.for_rival)
  claim result == if candidate == :player { margin } else { -margin }

  @votes_for(candidate) - @votes_for(candidate.opponent())
}

pub fn count_votes(town: Town, news: News, kisses: [Kiss]) -> Count {
  // Each club is counted once, and each voter once, in their home club.
  claim result.clubs.map(vote => vote.club) == Club.all
  claim every vote in result.clubs {
    vote.for_player + vote.for_rival == town.voters.count(voter => voter.home == vote.club)
  }

  claim result.votes_for(:player) + result.votes_for(:rival) == town.voters.size

  // Each club goes by its own opinions, and so by what it alone has heard.
  claim every vote in result.clubs {
    vote.of_player == opinion_of(:player, vote.club, news, kisses)
      and vote.of_rival == opinion_of(:rival, vote.club, news, kisses)
  }

  claim every vote in result.clubs {
    vote.for_player
      == town.voters.count(voter => voter.home == vote.club and voter.leaning + vote.lead() > 0)
  }

  clubs = Club.all.map(club => count_club(club, town.voters, news, kisses))
  proof everyone_has_one_home(town.voters)

  // Without this step, the claim about the total takes a long search.
  proof totals_match(clubs, Club.all, town.voters)
  Count { clubs }
}

proof fn everyone_has_one_home(voters: [Voter]) {
  claim Club.all.sum(club => voters.count(voter => voter.home == club)) == voters.size

  if voters.size > 0 { everyone_has_one_home(voters[..voters.size - 1]) }
}

proof fn totals_match(votes: [ClubVote], clubs: [Club], voters: [Voter]) {
  require votes.size == clubs.size
  require every at, vote in votes {
    vote.for_player + vote.for_rival == voters.count(voter => voter.home == clubs[at])
  }

  claim votes.sum(vote => vote.for_player + vote.for_rival)
    == clubs.sum(club => voters.count(voter => voter.home == club))

  if votes.size > 0 {
    totals_match(votes[..votes.size - 1], clubs[..clubs.size - 1], voters)
  }
}

fn count_club(club: Club, voters: [Voter], news: News, kisses: [Kiss]) -> ClubVote {
  claim result.club == club
  claim result.of_player == opinion_of(:player, club, news, kisses)
  claim result.of_rival == opinion_of(:rival, club, news, kisses)
  claim result.for_player + result.for_rival == voters.count(voter => voter.home == club)

  // The votes follow from the opinions that are reported with them.
  claim result.for_player
    == voters.count(voter => voter.home == club and voter.leaning + result.lead() > 0)

  of_player = opinion_of(:player, club, news, kisses)
  of_rival = opinion_of(:rival, club, news, kisses)
  lead = of_player.points() - of_rival.points()
  var for_player = 0, for_rival = 0
  for voter in voters {
    if voter.home != club { continue }
    if voter.leaning + lead > 0 { for_player += 1 } else { for_rival += 1 }
  }

  ClubVote { club, of_player, of_rival, for_player, for_rival }
}
