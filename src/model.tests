// Works a whole election out again from the rules as they're told to the player. It reads the
// invented town and the list of moves, and calls none of the game's own rules.
import random
import ./campaign { Campaign, Move }
import ./causes { Cause, Plot, Resource }
import ./ending
import ./news { Candidate }
import ./samples { game_picked_by, random_game }
import ./setup { Setup }
import ./town { Club }

data Turn { day: Int, candidate: Candidate, move: Move }

// The day on which each club first knows of something, and the first morning on which it does. A
// club that's told during the day only has it the next morning.
data Spread { days: Map<Club, Int>, mornings: Map<Club, Int> }

// How the pledge or U-turn in turn `made` spreads, be that before the polls or after.
fn spread(invented: Setup, turns: [Turn], made: Int, origin: Club) -> Spread {
  // For a U-turn, this is the first morning on which each club knows of the pledge.
  var pledged: Map<Club, Int>? = none
  if turns[made].move is :retract(project, _) {
    at = turns.find_where(turn => turn.move == :promise(project)) else panic("it was promised")
    pledged = spread(invented, turns, at, project.club).mornings
  }

  var known = Map<Club, Int>(), mornings = Map<Club, Int>(), day = 0
  while known.size < Club.all.size {
    day += 1
    for source, since in copy known {
      for club in Club.all {
        shared = invented.town.voters.count(voter => {
          [(source, some(club)), (club, some(source))].has((voter.home, voter.second))
        })

        if shared == 0 or known.has(club) { continue }
        due = if pledged is some(days) {
          max(since + [3, 2, 1][shared - 1], days[club])
        } else {
          since + max(5 - shared, 1)
        }

        if day >= due {
          known[club] = day
          mornings[club] = day
        }
      }
    }

    for at, turn in turns {
      if turn.day != day { continue }
      if at == made { known[origin] = day }
      if turn.move is :meet(a, b) and (known.has(a) or known.has(b)) {
        for club in [a, b] {
          if not known.has(club) { known[club] = day }
        }
      }
    }
  }

  for club, since in known {
    if not mornings.has(club) { mornings[club] = since + 1 }
  }

  Spread { days: known, mornings }
}

fn days_known(invented: Setup, turns: [Turn], made: Int, origin: Club) -> Map<Club, Int> {
  spread(invented, turns, made, origin).days
}

// When each club first knows of the U-turn on this cause. It's empty if none was made.
fn days_u_turn_known(invented: Setup, turns: [Turn], cause: Cause) -> Map<Club, Int> {
  for at, turn in turns {
    if turn.move is :retract(project, told) and project == cause.project {
      return days_known(invented, turns, at, told)
    }
  }

  Map()
}

fn points_for_pledges(heard: [Cause], club: Club) -> Int {
  var points = 0, spent = 0
  for cause in heard {
    if cause.cost is :money(price) { spent += price }
  }

  overbuilt = Plot.all.filter(plot => heard.count(cause => cause.cost == :land(plot)) > 1)
  for cause in heard {
    is_believed = if cause.cost is :land(plot) { not overbuilt.has(plot) } else { spent <= 100 }
    if is_believed and cause.project.club == club { points += cause.delight }
    if is_believed and cause.ally == club { points += 2 }
  }

  points - 2 * (overbuilt.size + Int(spent > 100))
}

// Returns the player's lead in points, in each club.
fn leads(invented: Setup, turns: [Turn]) -> Map<Club, Int> {
  var lead = Map.of(Club.all, club => (club, 0))
  for (candidate, sign) in [(Candidate.player, 1), (:rival, -1)] {
    var heard = Map<Club, List<Cause>>()
    for at, turn in turns {
      if turn.candidate != candidate { continue }
      if turn.move is :kiss(club) { lead.get_or_insert(club, 0) += 2 * sign }
      for cause in invented.causes {
        if turn.move != :promise(cause.project) { continue }
        dropped = days_u_turn_known(invented, turns, cause)
        for club, day in days_known(invented, turns, at, cause.project.club) {
          if dropped.get(club) is some(since) and since <= 12 {
            if club == cause.project.club { lead.get_or_insert(club, 0) -= 2 * sign }
          } else if day <= 12 {
            heard.get_or_insert(club, []).push(cause)
          }
        }
      }
    }

    for club, causes in heard {
      lead.get_or_insert(club, 0) += sign * points_for_pledges(causes, club)
    }
  }

  lead
}

data Promise { cause: Cause, known: Map<Club, Int>, dropped: Map<Club, Int> }

fn Promise.counts_with(self, club: Club, day: Int) -> Bool {
  @known[club] <= day and not (@dropped.get(club) is some(since) and since <= day)
}

// The candidate's pledges of this plot, or of money if there's none, in the order they were made.
fn promises_of(invented: Setup, turns: [Turn], candidate: Candidate, plot: Plot?) -> List<Promise> {
  var promises = List<Promise>()
  for at, turn in turns {
    for cause in invented.causes {
      if turn.candidate != candidate or turn.move != :promise(cause.project) { continue }
      needs: Plot? = if cause.cost is :land(land) { land } else { none }
      if needs == plot {
        known = days_known(invented, turns, at, cause.project.club)
        promises.push(Promise { cause, known, dropped: days_u_turn_known(invented, turns, cause) })
      }
    }
  }

  promises
}

fn spent_on(promises: [Promise]) -> Int {
  promises.sum(promise => if promise.cause.cost is :money(price) { price } else { 0 })
}

// These are all for one resource.
fn is_too_much(promises: [Promise]) -> Bool {
  spent_on(promises) > 100 or promises.count(promise => promise.cause.cost is :land(_)) > 1
}

// The first day, from polling day on, when the club goes by this pledge and too many of those that
// it's among.
fn day_caught(promise: Promise, among: [Promise], club: Club) -> Int {
  var day = max(promise.known[club], 12)
  while not is_too_much(among.filter(other => other.counts_with(club, day))) { day += 1 }
  day
}

fn names_of(promises: [Promise]) -> Text {
  var names = ""
  for at, promise in promises {
    if at > 0 {
      names.add(if at == promises.size - 1 { " and " } else { ", " })
    }

    names.add(promise.cause.project.name)
  }

  names
}

// The whole ending, on one line.
fn expected_ending(invented: Setup, turns: [Turn]) -> Text {
  var entries = ""
  for (candidate, who) in [(Candidate.player, "You"), (:rival, "Crake")] {
    for plot in [none, some(Plot.mill), some(Plot.green)] {
      ever = promises_of(invented, turns, candidate, plot)
      made = ever.filter(promise => promise.dropped.is_empty())
      if not is_too_much(made) { continue }
      got_away = made.filter(promise => Club.all.all(club => day_caught(promise, ever, club) > 12))
      catches = (if got_away.is_empty() { made } else { got_away }).flat_map(promise => {
        Club.all.map(club => (day_caught(promise, made, club), club.title))
      })

      (day, finders) = catches.min() else panic("there are pledges to catch")
      if got_away.is_empty() and day <= 12 { continue }
      what = if plot is some(land) { "{land.title}" } else { "{spent_on(made)}k of a 100k budget" }
      entries.add(" {who} promised {what} for {names_of(made)}")
      delay = if day == 13 { "1 day" } else { "{day - 12} days" }
      if got_away.is_empty() {
        retracted = ever.filter(promise => not promise.dropped.is_empty())
        entries.add(", but only the clash with {names_of(retracted)} came out.")
        entries.add(" The {finders} are the first to learn the truth, {delay} too late.")
      } else {
        if got_away.size < made.size { entries.add(", and got away with {names_of(got_away)}") }
        entries.add(". The {finders} are the first to smell a rat, {delay} too late.")
      }
    }

    for at, turn in turns {
      :retract(project, told) = turn.move else continue
      day = days_known(invented, turns, at, told)[project.club]
      if turn.candidate != candidate or day <= 12 { continue }
      delay = if day == 13 { "1 day" } else { "{day - 12} days" }
      entries.add(" {who} went back on {project.name}.")
      entries.add(" The {project.club.title} hear of it {delay} too late.")
    }
  }

  if entries.is_empty() { return "Every contradiction came out before the vote." }
  "After the polls close, the gossip goes on.{entries}"
}

// Crake and the player take turns, and he goes first each day.
fn turns_of(moves: [Move]) -> List<Turn> {
  List.filled_by(moves.size, at => Turn {
    day: 1 + at / 2,
    candidate: if at % 2 == 0 { :rival } else { :player },
    move: moves[at],
  })
}

test "every club's vote is the model's" (seed: u64, choices: [u8; 22]) {
  invented = setup.invent(seed)
  (campaign, moves) = random_game(seed, choices, favors_u_turns: each(false, true))
  count = campaign.forecast()
  for club, lead in leads(invented, turns_of(moves)) {
    members = invented.town.voters.filter(voter => voter.home == club)
    won = members.count(voter => voter.leaning + lead > 0)
    vote = count.clubs[Int(club)]
    expect (vote.lead(), vote.for_player, vote.for_rival) == (lead, won, members.size - won)
  }
}

test "the ending is the model's" (seed: u64, choices: [u8; 22]) {
  invented = setup.invent(seed)
  (campaign, moves) = random_game(seed, choices, favors_u_turns: each(false, true))
  printed = ending.aftermath(invented.town, campaign.news)
  expect printed.replace("\n  ", " ") == expected_ending(invented, turns_of(moves))
}

// Has one candidate pledge a resource early and then again at the last, with a U-turn on it among
// those last moves, so that the U-turn is still spreading at the polls. Few random games do that.
fn pick_tangled_move(now: Campaign, choice: u8, schemer: Candidate, resource: Resource) -> Move {
  is_schemers = now.stage == :turn(schemer)
  is_late = is_schemers and now.day() >= 9
  moves = now.legal_moves()
  wanted = moves.filter(move => match move {
    :kiss(_) => true
    :promise(project) => (now.setup.cause(project).resource() == resource)
      == (is_late or (is_schemers and now.day() == 5))
    :retract(project, _) => is_late and now.setup.cause(project).resource() == resource
    :meet(_, _) => now.meetings_left(schemer) > 1 and not is_late and now.day() == 7
  })

  if wanted.is_empty() { return moves[Int(choice) % moves.size] }
  wanted[Int(choice) % wanted.size]
}

fn tangled_game(seed: u64, schemer: Candidate, resource: Resource) -> (Campaign, List<Move>) {
  var rng = random.new(seed), choices = [u8(0); 22]
  for edit choice in choices { choice = u8(rng.below(256)) }
  game_picked_by(seed, choices, (now, choice) => pick_tangled_move(now, choice, schemer, resource))
}

test "the ending is the model's when a late U-turn is tangled up with other pledges" (seed: u64) {
  invented = setup.invent(seed)
  schemer = each(Candidate.all)
  resource = each(Resource.treasury, :plot(:mill), :plot(:green))
  (campaign, moves) = tangled_game(seed, schemer, resource)
  printed = ending.aftermath(invented.town, campaign.news)
  expect printed.replace("\n  ", " ") == expected_ending(invented, turns_of(moves))
}

// Crake's U-turn is due at the Gardeners on the morning of day 11, but they only hear of the pitch
// at that day's meeting. So they have no U-turn to tell the Footballers there.
test "the model too has a U-turn wait a night for a pledge that a meeting brings" {
  invented = setup.invent(26)
  (campaign, moves) = tangled_game(26, :player, :treasury)
  expect moves[18] == :retract(:pitch, :anglers) and moves[20] == :meet(:footballers, :gardeners)
  expected = expected_ending(invented, turns_of(moves))
  expect expected.ends_with("Crake went back on pitch. The Footballers hear of it 1 day too late.")
  expect ending.aftermath(invented.town, campaign.news).replace("\n  ", " ") == expected
}
