// The computer's candidate. It sees what the player can see, and only proposes moves.
//
// A function whose name ends in `_spec` says for the claims what its namesake has to work out.
import ./campaign { Campaign, Move, is_played, last_day, polling_day }
import ./causes { Project, is_in_conflict }
import ./news { Candidate, News }
import ./opinion { is_caught_anywhere, has_caught }
import ./town { Club }

// A hasty rival only forecasts the count after each move, and never makes a U-turn. A wily one
// imagines the rest of the campaign too, with each side taking the move that forecasts best.
pub type Style = hasty | wily

// A meeting that's kept may expose a later pledge, so it's worth about this many votes of majority.
const kept_meeting_worth = 15

pub fn choose_move(campaign: Campaign, candidate: Candidate, style: Style) -> Move {
  require campaign.stage == :turn(candidate)
  claim campaign.refusal(result) is none

  // It only makes a pledge that gossip will expose by polling day if that's true of every pledge.
  claim if is_found_out(campaign, candidate, result) {
    every move in campaign.legal_moves() {
      if move is :promise(_) { is_found_out(campaign, candidate, move) }
    }
  }

  // It never calls a meeting that exposes itself and not its opponent.
  claim not backfires_spec(campaign, candidate, result)

  // Only a wily one makes a U-turn.
  claim if result is :retract(_, _) { style == :wily }

  // It passes up no other meeting, kiss, U-turn or safe pledge that's worth more than its move.
  claim every move in campaign.legal_moves() {
    if (style == :wily or move is not :retract(_, _))
        and not backfires_spec(campaign, candidate, move)
        and not is_found_out(campaign, candidate, move) {
      worth(campaign, candidate, style, move) <= worth(campaign, candidate, style, result)
    }
  }

  // With no safe pledge left, it passes up no pledge that's worth more either.
  claim if not has_safe_pledge(campaign, candidate) {
    every move in campaign.legal_moves() {
      if move is :promise(_) {
        worth(campaign, candidate, style, move) <= worth(campaign, candidate, style, result)
      }
    }
  }

  best = discreet_moves(campaign, candidate)
    .filter(move => style == :wily or move is not :retract(_, _))
    .max_by(move => worth(campaign, candidate, style, move))
  best else panic("there's a cause for every turn")
}

fn worth(campaign: Campaign, candidate: Candidate, style: Style, move: Move) -> Int {
  claim if style == :hasty { result == hasty_worth(campaign, candidate, move) }

  match style {
    :hasty => hasty_worth(campaign, candidate, move)
    :wily => wily_worth(campaign, candidate, move)
  }
}

// The legal moves, less those that Crake's two rules forbid: a meeting that backfires, and a pledge
// that will be found out, unless every pledge left will be.
fn discreet_moves(campaign: Campaign, candidate: Candidate) -> List<Move> {
  claim every move in result { not backfires_spec(campaign, candidate, move) }
  claim every move in campaign.legal_moves() {
    if not backfires_spec(campaign, candidate, move)
        and not is_found_out(campaign, candidate, move) {
      result.has(move)
    }
  }

  claim if has_safe_pledge(campaign, candidate) {
    every move in result { not is_found_out(campaign, candidate, move) }
  } else {
    every move in campaign.legal_moves() {
      if move is :promise(_) { result.has(move) }
    }
  }

  moves = campaign.legal_moves().filter(move => not backfires(campaign, candidate, move))
  prove every move in moves { not backfires_spec(campaign, candidate, move) }
  prove every move in campaign.legal_moves() {
    if not backfires_spec(campaign, candidate, move) { moves.has(move) }
  }

  discreet = moves.filter(move => not is_found_out(campaign, candidate, move))
  prove every move in discreet {
    campaign.legal_moves().has(move) and not is_found_out(campaign, candidate, move)
  }

  prove discreet.any(move => move is :promise(_)) == has_safe_pledge(campaign, candidate)
  if discreet.any(move => move is :promise(_)) { discreet } else { moves }
}

spec fn has_safe_pledge(campaign: Campaign, candidate: Candidate) -> Bool {
  any move in campaign.legal_moves() {
    move is :promise(_) and not is_found_out(campaign, candidate, move)
  }
}

// Whether this is a pledge that some club will have caught out on polling day, if only gossip
// moves.
fn is_found_out(campaign: Campaign, candidate: Candidate, move: Move) -> Bool {
  claim result
    == (move is :promise(project)
      and is_caught_by_the_polls(after(campaign, move), candidate, project))

  :promise(project) = move else return false
  at_the_polls = after(campaign, move).news_at_the_polls()
  at_the_polls.pledges.any(pledge => {
    pledge.cause.project == project and is_caught_anywhere(at_the_polls, candidate, pledge.cause)
  })
}

// The spec of `is_found_out`, given the campaign once the pledge has been made.
spec fn is_caught_by_the_polls(campaign: Campaign, candidate: Candidate, project: Project) -> Bool {
  at_the_polls = campaign.news.on_morning(campaign.setup.town, polling_day)
  any club: Club {
    counted = at_the_polls.counted_by(club, candidate)
    any cause in counted { cause.project == project and is_in_conflict(cause, counted) }
  }
}

// Whether this is a meeting that exposes the candidate by polling day, and not their opponent. Only
// what gossip wouldn't have exposed anyway counts.
fn backfires(campaign: Campaign, candidate: Candidate, move: Move) -> Bool {
  claim result == backfires_spec(campaign, candidate, move)

  if move is not :meet(_, _) { return false }
  without = campaign.news_at_the_polls()
  with_move = after(campaign, move).news_at_the_polls()
  exposes(without, with_move, candidate) and not exposes(without, with_move, candidate.opponent())
}

spec fn backfires_spec(campaign: Campaign, candidate: Candidate, move: Move) -> Bool {
  // Only a meeting can backfire, so this never rules out a pledge.
  claim if result { move is :meet(_, _) }

  if move is not :meet(_, _) { return false }
  town = campaign.setup.town
  without = campaign.news.on_morning(town, polling_day)
  with_move = after(campaign, move).news.on_morning(town, polling_day)
  exposes_spec(without, with_move, candidate)
    and not exposes_spec(without, with_move, candidate.opponent())
}

// Whether a club has a pledge of this candidate's caught out with the move, and not without it.
fn exposes(without: News, with_move: News, candidate: Candidate) -> Bool {
  claim result == exposes_spec(without, with_move, candidate)

  Club.all.any(club => catches_more(without, with_move, club, candidate))
}

spec fn exposes_spec(without: News, with_move: News, candidate: Candidate) -> Bool {
  any club: Club {
    any cause in with_move.counted_by(club, candidate) {
      is_in_conflict(cause, with_move.counted_by(club, candidate))
        and not is_in_conflict(cause, without.counted_by(club, candidate))
    }
  }
}

fn catches_more(without: News, with_move: News, club: Club, candidate: Candidate) -> Bool {
  spec counted = with_move.counted_by(club, candidate)
  claim result == any cause in counted {
    is_in_conflict(cause, counted)
      and not is_in_conflict(cause, without.counted_by(club, candidate))
  }

  with_move.counted_by(club, candidate).any(cause => {
    has_caught(with_move, club, candidate, cause)
      and not has_caught(without, club, candidate, cause)
  })
}

fn hasty_worth(campaign: Campaign, candidate: Candidate, move: Move) -> Int {
  // It's the majority in the forecast, less 15 for using a meeting that could have been kept.
  claim after(campaign, move).forecast().majority_of(candidate) - result
    == if move is :meet(_, _) | :retract(_, _) and campaign.news.today < last_day { 15 } else { 0 }

  majority = after(campaign, move).forecast().majority_of(candidate)
  is_spent_early = move is :meet(_, _) | :retract(_, _) and campaign.day() < last_day
  if is_spent_early { majority - kept_meeting_worth } else { majority }
}

fn wily_worth(campaign: Campaign, candidate: Candidate, move: Move) -> Int {
  var future = after(campaign, move)
  loop {
    match future.stage {
      :turn(mover) => {
        // It plans its own U-turn, but only expects its opponent's on the last day. Guarding
        // against one every day loses games to an opponent who doesn't make it.
        may_retract = mover == candidate or future.day() == last_day
        reply = future.legal_moves()
          .filter(reply => may_retract or reply is not :retract(_, _))
          .max_by(reply => hasty_worth(future, mover, reply))
        future = after(future, reply else panic("there's a cause for every turn"))
      }
      :night => future.sleep()
      :polling => return future.forecast().majority_of(candidate)
    }
  }
}

fn after(take campaign: Campaign, move: Move) -> Campaign {
  claim is_played(old campaign, move, result)

  campaign.play(move) catch _ { panic("only legal moves are weighed") }
  campaign
}
