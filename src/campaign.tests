import ./causes { conflicts_among }
import ./samples { after_the_babies, exposed_campaign, random_game, take_turn }
import ./setup

test "babies come first, and each is kissed once" {
  var campaign = Campaign(setup.invent(1))
  baby = campaign.setup.babies[0]
  childless = Club.all.first_where(club => not campaign.setup.babies.has(club)) else panic("none")
  expect campaign.play(:promise(:pond)) fails :babies_first
  expect campaign.play(:meet(:anglers, :dancers)) fails :babies_first
  expect campaign.play(:retract(:pond, :anglers)) fails :babies_first
  expect campaign.play(:kiss(childless)) fails :no_baby
  campaign.play(:kiss(baby))
  expect campaign.play(:kiss(baby)) fails :already_kissed
  expect campaign.stage == :turn(:player) and campaign.babies_left().size == 5
}

test "a cause belongs to whoever promises it first" {
  var campaign = after_the_babies(1)
  expect campaign.day() == 4 and campaign.stage == :turn(:rival)
  campaign.play(:promise(:pond))
  expect campaign.play(:promise(:pond)) fails :already_promised
  campaign.play(:promise(:hall))
  expect campaign.promised_by(:pond) == :rival and campaign.promised_by(:hall) == :player
  expect campaign.play(:promise(:trout)) fails :out_of_turn
}

test "each candidate can call two meetings, between different clubs" {
  var campaign = after_the_babies(1)
  expect campaign.play(:meet(:anglers, :anglers)) fails :same_club
  for project in [Project.pond, :hall] {
    campaign.play(:meet(:anglers, :dancers))
    campaign.play(:promise(project))
    campaign.sleep()
  }

  expect campaign.play(:meet(:anglers, :dancers)) fails :no_meetings_left
  expect campaign.meetings_left(:rival) == 0 and campaign.meetings_left(:player) == 2
}

test "a U-turn is on one's own pledge, to a club that has heard it, once, and takes a meeting" {
  var campaign = exposed_campaign()
  expect campaign.play(:retract(:pond, :anglers)) fails :not_own_pledge
  expect campaign.play(:retract(:trout, :anglers)) fails :not_own_pledge
  expect campaign.play(:retract(:band, :anglers)) fails :pledge_unheard
  campaign.play(:retract(:band, :choristers))
  expect campaign.stage == :night and campaign.meetings_left(:player) == 1
  campaign.sleep()

  // The cause stays closed to both, and Crake still has his own U-turn.
  expect campaign.play(:promise(:band)) fails :already_promised
  campaign.play(:retract(:pond, :anglers))
  expect campaign.meetings_left(:rival) == 0
  expect campaign.play(:promise(:band)) fails :already_promised
  expect campaign.play(:retract(:organ, :choristers)) fails :second_u_turn
  expect campaign.play(:retract(:band, :dancers)) fails :second_u_turn
}

test "any campaign reaches polling day, and leaves both candidates in a contradiction" (
  seed: u64,
  choices: [u8; 22],
) {
  (campaign, moves) = random_game(seed, choices, favors_u_turns: each(false, true))
  expect moves.size == 2 * last_day and campaign.day() == polling_day
  for candidate in Candidate.all {
    expect not conflicts_among(campaign.news.platform(candidate)).is_empty()
  }
}

test "a forecast on the last night is the count" (seed: u64) {
  var campaign = after_the_babies(seed)
  while campaign.day() < last_day { take_turn(edit campaign, campaign.legal_moves()[0]) }
  for _ in Candidate.all { campaign.play(campaign.legal_moves()[0]) }
  forecast = campaign.forecast()
  campaign.sleep()
  expect forecast == count_votes(campaign.setup.town, campaign.news, campaign.kisses)
}
