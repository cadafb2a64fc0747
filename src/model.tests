// Works a whole election out again from the rules as they're told to the player. It reads the
// invented town and the list of moves, and calls none of the game's own rules.
import ./campaign { Campaign, Move }
import ./causes { Cause, Plot }
import ./news { Candidate }
import ./samples { play_out }
import ./setup { Setup }
import ./town { Club }

data Turn { day: Int, candidate: Candidate, move: Move }

// The clubs that know by polling day of the pledge in turn `made`, and when each first knew.
fn days_known(invented: Setup, turns: [Turn], made: Int, origin: Club) -> Map<Club, Int> {
  var known = Map<Club, Int>()
  for day in 1..=12 {
    for source, since in copy known {
      for club in Club.all {
        shared = invented.town.voters.count(voter => {
          [(source, some(club)), (club, some(source))].has((voter.home, voter.second))
        })

        if shared > 0 and day - since >= max(5 - shared, 1) and not known.has(club) {
          known[club] = day
        }
      }
    }

    for at, turn in turns {
      if turn.day != day { continue }
      if at == made { known[origin] = day }
      if turn.move is :meet(a, b) and (known.has(a) or known.has(b)) {
        for club in [a, b] {
          if not known.has(club) { known[club] = day }
        }
      }
    }
  }

  known
}

fn points_for_pledges(heard: [Cause], club: Club) -> Int {
  var points = 0, spent = 0
  for cause in heard {
    if cause.cost is :money(price) { spent += price }
  }

  overbuilt = Plot.all.filter(plot => heard.count(cause => cause.cost == :land(plot)) > 1)
  for cause in heard {
    is_believed = if cause.cost is :land(plot) { not overbuilt.has(plot) } else { spent <= 100 }
    if is_believed and cause.project.club == club { points += cause.delight }
    if is_believed and cause.ally == club { points += 2 }
  }

  points - 2 * (overbuilt.size + Int(spent > 100))
}

// Returns the player's lead in points, in each club.
fn leads(invented: Setup, turns: [Turn]) -> Map<Club, Int> {
  var lead = Map.of(Club.all, club => (club, 0))
  for (candidate, sign) in [(Candidate.player, 1), (:rival, -1)] {
    var heard = Map<Club, List<Cause>>()
    for at, turn in turns {
      if turn.candidate != candidate { continue }
      if turn.move is :kiss(club) { lead.get_or_insert(club, 0) += 2 * sign }
      for cause in invented.causes {
        if turn.move != :promise(cause.project) { continue }
        for club, _ in days_known(invented, turns, at, cause.project.club) {
          heard.get_or_insert(club, []).push(cause)
        }
      }
    }

    for club, causes in heard {
      lead.get_or_insert(club, 0) += sign * points_for_pledges(causes, club)
    }
  }

  lead
}

test "every club's vote is the model's" (seed: u64, choices: [u8; 22]) {
  invented = setup.invent(seed)
  var campaign = Campaign(invented), turns = List<Turn>()
  play_out(edit campaign, now => {
    moves = now.legal_moves()
    move = moves[Int(choices[turns.size]) % moves.size]
    candidate: Candidate = if turns.size % 2 == 0 { :rival } else { :player }
    turns.push(Turn { day: 1 + turns.size / 2, candidate, move })
    move
  })

  count = campaign.forecast()
  for club, lead in leads(invented, turns) {
    members = invented.town.voters.filter(voter => voter.home == club)
    won = members.count(voter => voter.leaning + lead > 0)
    vote = count.clubs[Int(club)]
    expect (vote.lead(), vote.for_player, vote.for_rival) == (lead, won, members.size - won)
  }
}
