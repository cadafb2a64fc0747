// The computer's candidate. It sees what the player can see, and only proposes moves.
import ./campaign { Campaign, Move, last_day }
import ./news { Candidate }

// A hasty rival only forecasts the count after each move. A wily one imagines the rest of the
// campaign too, with both sides playing hastily.
pub type Style = hasty | wily

// A meeting that's kept may expose a later pledge, so it's worth about this many votes of majority.
const kept_meeting_worth = 15

pub fn choose_move(campaign: Campaign, candidate: Candidate, style: Style) -> Move {
  require campaign.stage == :turn(candidate)
  claim campaign.refusal(result) is none

  // It only makes a pledge that gossip will expose by polling day if that's true of every pledge.
  claim if is_found_out(campaign, candidate, result) {
    every move in campaign.legal_moves() {
      if move is :promise(_) { is_found_out(campaign, candidate, move) }
    }
  }

  best = discreet_moves(campaign, candidate).max_by(move => match style {
    :hasty => hasty_worth(campaign, candidate, move)
    :wily => wily_worth(campaign, candidate, move)
  })

  best else panic("there's a cause for every turn")
}

fn discreet_moves(campaign: Campaign, candidate: Candidate) -> List<Move> {
  moves = campaign.legal_moves()
  discreet = moves.filter(move => not is_found_out(campaign, candidate, move))
  if discreet.any(move => move is :promise(_)) { discreet } else { moves }
}

// Whether this is a pledge that some club will have caught in a contradiction by polling day.
fn is_found_out(campaign: Campaign, candidate: Candidate, move: Move) -> Bool {
  :promise(project) = move else return false
  after(campaign, move).forecast().clubs.any(vote => {
    vote.opinion_of(candidate).contradictions
      .any(conflict => { conflict.causes.any(cause => cause.project == project) })
  })
}

fn hasty_worth(campaign: Campaign, candidate: Candidate, move: Move) -> Int {
  majority = after(campaign, move).forecast().majority_of(candidate)
  is_spent_early = move is :meet(_, _) and campaign.day() < last_day
  if is_spent_early { majority - kept_meeting_worth } else { majority }
}

fn wily_worth(campaign: Campaign, candidate: Candidate, move: Move) -> Int {
  var future = after(campaign, move)
  loop {
    match future.stage {
      :turn(mover) => {
        reply = future.legal_moves().max_by(reply => hasty_worth(future, mover, reply))
        future = after(future, reply else panic("there's a cause for every turn"))
      }
      :night => future.sleep()
      :polling => return future.forecast().majority_of(candidate)
    }
  }
}

fn after(take campaign: Campaign, move: Move) -> Campaign {
  campaign.play(move) catch _ { panic("only legal moves are weighed") }
  campaign
}
