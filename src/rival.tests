import ./causes { Project, conflicts_among }
import ./count { count_votes }
import ./samples { after_the_babies, play_out, replay, take_turn }
import ./setup

fn mover(campaign: Campaign) -> Candidate {
  :turn(candidate) = campaign.stage else panic("it's nobody's turn")
  candidate
}

fn times_caught(campaign: Campaign, candidate: Candidate) -> Int {
  campaign.forecast().clubs.sum(vote => vote.opinion_of(candidate).contradictions.size)
}

// Plays from the first day without babies. The player promises the first cause that's free.
fn against_a_careless_player(seed: u64, style: Style) -> Campaign {
  var campaign = after_the_babies(seed)
  play_out(edit campaign, now => {
    if mover(now) == :player { now.legal_moves()[0] } else { choose_move(now, :rival, style) }
  })

  campaign
}

test "it kisses the baby that brings the most votes" (seed: u64) {
  campaign = Campaign(setup.invent(seed))
  kiss = choose_move(campaign, mover(campaign), :hasty)
  worth = after(campaign, kiss).forecast().majority_of(mover(campaign))
  for baby in campaign.babies_left() {
    expect after(campaign, :kiss(baby)).forecast().majority_of(mover(campaign)) <= worth
  }
}

// In town 1 the pond and the hives both need Goose Green. The first club that can hear of both is
// the Dancers, who are five nights from the Anglers and six from the Beekeepers.
test "a pledge is found out if it meets its contradiction on polling day, and not after" {
  var campaign = after_the_babies(1)
  for project in [Project.pond, :trout, :clock, :hall] {
    take_turn(edit campaign, :promise(project))
  }

  expect campaign.day() == 6 and is_found_out(campaign, :rival, :promise(:hives))
  expect not is_found_out(campaign, :rival, :promise(:orchard))
  campaign.play(:promise(:orchard))
  campaign.play(:promise(:band))
  campaign.sleep()
  expect not is_found_out(campaign, :rival, :promise(:hives))
}

test "either style beats a careless player, and exposes them at a meeting" {
  seed = u64(each(0..4))
  style = each(Style.all)
  var campaign = after_the_babies(seed), exposures = 0
  play_out(edit campaign, now => {
    if mover(now) == :player { return now.legal_moves()[0] }
    move = choose_move(now, :rival, style)
    if times_caught(after(now, move), :player) > times_caught(now, :player) { exposures += 1 }
    move
  })

  expect exposures > 0 and campaign.forecast().majority_of(:rival) > 0
}

// Whether this is a meeting after which the count would hold more pledges against Crake, and no
// more against the player.
fn hurts_only_crake(campaign: Campaign, move: Move) -> Bool {
  more_held_against = Candidate.all.filter(candidate => {
    pledges_held_against(after(campaign, move), candidate)
      > pledges_held_against(campaign, candidate)
  })

  move is :meet(_, _) and more_held_against == [:rival]
}

fn pledges_held_against(campaign: Campaign, candidate: Candidate) -> Int {
  campaign.forecast().clubs.sum(vote => {
    vote.opinion_of(candidate).contradictions.sum(conflict => conflict.causes.size)
  })
}

// Each of these games offers him such a meeting. If he's tempted, he rates it as highly as the move
// that he makes.
test "he doesn't call a meeting that exposes only himself" {
  (seed, style, is_tempted, moves) = each(
    (
      818,
      Style.wily,
      false,
      """
        kiss d, kiss e, kiss g, kiss c, kiss f, kiss h, promise trout, meet b d, promise hall
        meet d h, promise band, promise lights, promise manure, promise clock, promise pond
        promise orchard
        """,
    ),
    (
      105,
      Style.wily,
      true,
      """
        kiss b, kiss d, kiss c, kiss f, kiss a, kiss e, promise hives, meet b g, promise pond
        meet e g, promise trout, promise clock, promise clover, promise museum, promise organ
        promise hall
        """,
    ),
    (
      549,
      Style.hasty,
      true,
      """
        kiss c, kiss g, kiss d, kiss e, kiss b, kiss h, promise clock, promise museum
        promise railway, promise pitch, promise hall, promise ballroom, promise manure, meet a d
        promise orchard, meet c h, promise trout, promise organ, promise pond, promise band
        """,
    ),
  )
  campaign = replay(u64(seed), moves)
  chosen = choose_move(campaign, :rival, style)
  expect not hurts_only_crake(campaign, chosen)
  best = campaign.legal_moves()
      .filter(move => hurts_only_crake(campaign, move))
      .map(move => worth(campaign, :rival, style, move))
      .max()
    else panic("there's such a meeting")
  expect (best >= worth(campaign, :rival, style, chosen)) == is_tempted
}

// Crake's last turn, after random moves in which he has kept his meetings.
fn last_turn(seed: u64, choices: [u8; 14]) -> Campaign {
  var campaign = after_the_babies(seed)
  for choice in choices {
    is_crake = mover(campaign) == :rival
    moves = campaign.legal_moves().filter(move => move is :promise(_) or not is_crake)
    take_turn(edit campaign, moves[Int(choice) % moves.size])
  }

  campaign
}

// Crake's majority in the real count, if the player answers this move as well as can be.
fn worst_result(campaign: Campaign, move: Move) -> Int {
  moved = after(campaign, move)
  majorities = moved.legal_moves().map(reply => {
    var ended = after(moved, reply)
    ended.sleep()
    count = count_votes(ended.setup.town, ended.news, ended.kisses)
    count.votes_for(:rival) - count.votes_for(:player)
  })

  majorities.min() else panic("the player has a move")
}

test "on the last day, a wily rival passes up no better meeting, unless it exposes only him" (
  seed: u64,
  choices: [u8; 14],
) {
  set_time_limit(120s)
  campaign = last_turn(seed, choices)
  expect campaign.day() == last_day and campaign.meetings_left(:rival) == 2
  achieved = worst_result(campaign, choose_move(campaign, :rival, :wily))
  for meeting in campaign.legal_moves().filter(move => move is :meet(_, _)) {
    expect worst_result(campaign, meeting) <= achieved or hurts_only_crake(campaign, meeting)
  }
}

test "a wily rival mostly gets a contradiction past polling day unnoticed" {
  set_time_limit(120s)
  unnoticed = List
    .filled_by(8, seed => against_a_careless_player(u64(seed), :wily))
    .count(campaign => {
      count = campaign.forecast()
      conflicts_among(campaign.news.platform(:rival)).any(conflict => {
        count.clubs.all(
          vote => vote.of_rival.contradictions.all(seen => seen.resource != conflict.resource)
        )
      })
    })

  expect unnoticed > 4
}

test "a wily rival beats a hasty one" {
  var campaign = after_the_babies(u64(each(0..3)))
  play_out(edit campaign, now => {
    choose_move(now, mover(now), if mover(now) == :rival { :wily } else { :hasty })
  })

  expect campaign.forecast().majority_of(:rival) > 0
}
