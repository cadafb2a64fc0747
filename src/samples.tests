// Towns, causes and campaigns that several modules' tests share.
import ./campaign { Campaign, Move }
import ./causes { Cause, Cost, Project }
import ./commands
import ./setup
import ./town { Club, Town, Voter }

// Anglers -1- Beekeepers -2- Choristers -1- Dancers, and nobody else shares a member.
pub fn chain_town() -> Town {
  Town(
    sharing(:anglers, :beekeepers, 4)
      + sharing(:beekeepers, :choristers, 3)
      + sharing(:choristers, :dancers, 4)
  )
}

fn sharing(home: Club, second: Club, count: Size) -> List<Voter> {
  List.filled(count, Voter { home, second })
}

pub fn cause(project: Project, cost: Cost, ally: Club = :historians) -> Cause {
  Cause { project, cost, delight: 4, ally }
}

pub fn sleep_if_night(edit campaign: Campaign) {
  if campaign.stage == :night { campaign.sleep() }
}

// Makes the move, and goes on to the next turn or to polling day.
pub fn take_turn(edit campaign: Campaign, move: Move) {
  campaign.play(move)
  sleep_if_night(edit campaign)
}

// A campaign on the morning of the first day without babies.
pub fn after_the_babies(seed: u64) -> Campaign {
  var campaign = Campaign(setup.invent(seed))
  for baby in campaign.babies_left() { take_turn(edit campaign, :kiss(baby)) }
  campaign
}

// Plays both sides until polling day.
pub fn play_out(edit campaign: Campaign, choose: fn(Campaign) -> Move) {
  while campaign.stage != :polling { take_turn(edit campaign, choose(campaign)) }
}

// The player's turn on day 6 in town 1. Crake has just exposed the player's band and organ.
pub fn exposed_campaign() -> Campaign {
  var campaign = after_the_babies(1)
  for project in [Project.pond, :band, :hall, :organ] {
    take_turn(edit campaign, :promise(project))
  }

  campaign.play(:meet(:dancers, :choristers))
  campaign
}

// Makes the moves that the commas separate, Crake's and the player's in turn.
pub fn replay(seed: u64, moves: Str) -> Campaign {
  var campaign = Campaign(setup.invent(seed))
  for line in moves.replace("\n", ",").split(',') {
    command = commands.parse(line)
    some(:play(move)) = command else panic("each line is a move")
    take_turn(edit campaign, move)
  }

  campaign
}

// Plays a whole game, in which each choice picks the next move. Returns it on polling day, with the
// moves that were made.
pub fn game_picked_by(
  seed: u64,
  choices: [u8; 22],
  pick: fn(Campaign, u8) -> Move,
) -> (Campaign, List<Move>) {
  var campaign = Campaign(setup.invent(seed)), moves = List<Move>()
  play_out(edit campaign, now => {
    move = pick(now, choices[moves.size])
    moves.push(move)
    move
  })

  (campaign, moves)
}

pub fn random_game(seed: u64, choices: [u8; 22], favors_u_turns: Bool) -> (Campaign, List<Move>) {
  game_picked_by(seed, choices, (now, choice) => pick_move(now, choice, favors_u_turns))
}

// Picks a legal move. Picked evenly, most are meetings, which soon leave none for a U-turn. So
// `favors_u_turns` picks the kind of move first: mostly a pledge, and else mostly a U-turn.
pub fn pick_move(campaign: Campaign, choice: u8, favors_u_turns: Bool) -> Move {
  moves = campaign.legal_moves()
  of_kind = moves.filter(move => match choice % 10 {
    0..=6 => move is :promise(_)
    7..=8 => move is :retract(_, _)
    else => move is :meet(_, _)
  })

  if favors_u_turns and not of_kind.is_empty() { return of_kind[Int(choice) / 10 % of_kind.size] }
  moves[Int(choice) % moves.size]
}
