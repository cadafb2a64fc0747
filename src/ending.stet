// Tells what hadn't come out when the polls closed, and when it will.
//
// A function whose name ends in `_spec` says for the claims what its namesake has to work out.
import ./campaign { polling_day }
import ./causes { Cause, Conflict, conflicts_among, is_in_conflict, overdraws }
import ./news { Candidate, News, is_counted }
import ./opinion { Kiss, is_caught_anywhere, opinion_of }
import ./town { Club, Town }
import ./words

// Something that a candidate kept from the voters. Each has an entry in the ending.
type Secret =
  | getaway(Conflict, List<Cause>)  // No club has caught out these of the conflict's pledges.
  | masked(Conflict)                // Its pledges were only caught out along with a retracted one.
  | quiet_u_turn(Cause)             // The club that wanted the cause has yet to hear.

// The whole ending, given the news on polling day.
pub fn aftermath(town: Town, news: News) -> Text {
  // It never says that everything came out while there's a contradiction that no club knows of.
  claim if result == "Every contradiction came out before the vote." {
    every candidate: Candidate {
      every conflict in conflicts_among(news.platform(candidate)) {
        any club: Club { has_heard_enough_spec(news, club, candidate, conflict) }
      }
    }
  }

  var entries = List<Text>()
  for candidate in Candidate.all {
    entries += secrets(news, candidate).map(secret => entry(town, news, candidate, secret))
  }

  if entries.is_empty() { return "Every contradiction came out before the vote." }
  "After the polls close, the gossip goes on.\n{entries.join("\n")}"
}

fn entry(town: Town, news: News, candidate: Candidate, secret: Secret) -> Text {
  (deed, discovery) = match secret {
    :getaway(conflict, uncaught) => {
      part = if uncaught == conflict.causes {
        ""
      } else {
        ", and got away with {words.cause_names(uncaught)}"
      }

      ("promised {words.contradiction(conflict)}{part}", "are the first to smell a rat,")
    }
    :masked(conflict) => {
      dropped = news.pledges.first_where(pledge => {
        pledge.candidate == candidate and pledge.is_retracted()
      }) else panic("its pledges were caught out along with a retracted one")

      part = ", but only the clash with {dropped.cause.project.name} came out"
      ("promised {words.contradiction(conflict)}{part}", "are the first to learn the truth,")
    }
    :quiet_u_turn(cause) => ("went back on {cause.project.name}", "hear of it")
  }

  (day, club) = first_to_uncover(town, news, candidate, secret)
  delay = (day - polling_day).with_noun("day", "days")
  words.wrapped(
    "{words.name(candidate)} {deed}. The {club.title} {discovery} {delay} too late.",
    "  ",
  )
}

// The candidate's secrets on polling day, in the order that the ending gives them.
fn secrets(news: News, candidate: Candidate) -> List<Secret> {
  // Every pledge that got away is here, and no other is said to have.
  claim every cause: Cause {
    result.any(secret => secret is :getaway(_, uncaught) and uncaught.has(cause))
      == got_away(news, candidate, cause)
  }

  // So is every contradiction that no club has heard enough of.
  claim every conflict in conflicts_among(news.platform(candidate)) {
    (any club: Club { has_heard_enough_spec(news, club, candidate, conflict) })
      or result.any(secret => is_about(secret, conflict))
  }

  // A getaway is a real contradiction among unretracted pledges, and some of its own got away.
  claim every secret in result {
    if secret is :getaway(conflict, uncaught) {
      conflicts_among(news.platform(candidate)).has(conflict)
        and not uncaught.is_empty()
        and every cause in uncaught { conflict.causes.has(cause) }
    }
  }

  // A masked one is real too, and no club has heard enough of it.
  claim every secret in result {
    if secret is :masked(conflict) {
      conflicts_among(news.platform(candidate)).has(conflict)
        and every club: Club { not has_heard_enough_spec(news, club, candidate, conflict) }
    }
  }

  // No club punished the candidate at the polls for a pledge that's said to have got away.
  claim every secret in result {
    if secret is :getaway(_, uncaught) {
      every club: Club {
        every kisses: List<Kiss> {
          every conflict in opinion_of(candidate, club, news, kisses).contradictions {
            every cause in uncaught { not conflict.causes.has(cause) }
          }
        }
      }
    }
  }

  contradictions = conflicts_among(news.platform(candidate))
    .filter_map(conflict => secret_in(conflict, news, candidate))
  u_turns = news.pledges
    .filter(pledge => {
      pledge.candidate == candidate
        and pledge.is_retracted()
        and not pledge.u_turn.is_known_to(pledge.cause.project.club)
    })
    .map(pledge => Secret.quiet_u_turn(pledge.cause))
  contradictions + u_turns
}

// Whether the pledge is part of a contradiction, and no club has caught it out.
spec fn got_away(news: News, candidate: Candidate, cause: Cause) -> Bool {
  is_in_conflict(cause, news.platform(candidate))
    and every club: Club { not is_in_conflict(cause, news.counted_by(club, candidate)) }
}

spec fn is_about(secret: Secret, conflict: Conflict) -> Bool {
  secret is :getaway(listed, _) | :masked(listed) and listed == conflict
}

// Returns none if the contradiction has come out in full.
fn secret_in(conflict: Conflict, news: News, candidate: Candidate) -> Secret? {
  spec is_heard = any club: Club { has_heard_enough_spec(news, club, candidate, conflict) }
  claim every cause: Cause {
    (result is some(:getaway(_, uncaught)) and uncaught.has(cause))
      == (conflict.causes.has(cause) and not is_caught_anywhere(news, candidate, cause))
  }

  claim match result {
    some(:getaway(listed, uncaught)) => listed == conflict and not uncaught.is_empty()
    some(:masked(listed)) => listed == conflict and not is_heard
    some(:quiet_u_turn(_)) => false
    none => is_heard
  }

  uncaught = conflict.causes.filter(cause => not is_caught_anywhere(news, candidate, cause))
  if not uncaught.is_empty() { return :getaway(conflict, uncaught) }
  if Club.all.any(club => has_heard_enough(news, club, candidate, conflict)) { return none }
  :masked(conflict)
}

// Whether the club has heard enough of the conflict's own pledges to overdraw its resource.
fn has_heard_enough(news: News, club: Club, candidate: Candidate, conflict: Conflict) -> Bool {
  claim result == has_heard_enough_spec(news, club, candidate, conflict)

  found = conflicts_among(counted_among(conflict.causes, news, club, candidate))
  found.map(other => other.resource).has(conflict.resource)
}

spec fn has_heard_enough_spec(
  news: News,
  club: Club,
  candidate: Candidate,
  conflict: Conflict,
) -> Bool {
  heard = conflict.causes.filter(cause => is_counted(news, club, candidate, cause))
  overdraws(heard, conflict.resource)
}

fn counted_among(causes: [Cause], news: News, club: Club, candidate: Candidate) -> List<Cause> {
  claim result == causes.filter(cause => is_counted(news, club, candidate, cause))

  counted = news.counted_by(club, candidate)
  causes.filter(cause => counted.has(cause))
}

// The first day from polling day on that a club uncovers the secret, and that club. This ends
// because gossip reaches every club of an invented town.
fn first_to_uncover(
  town: Town,
  at_the_polls: News,
  candidate: Candidate,
  secret: Secret,
) -> (Size, Club) {
  spec day = result.0
  spec finder = result.1
  claim day >= at_the_polls.today
  claim uncovers_spec(at_the_polls.on_morning(town, day), finder, candidate, secret)

  // No club uncovers it on an earlier day, or on that day and earlier in the alphabet.
  claim every earlier in at_the_polls.today..day {
    every club: Club {
      not uncovers_spec(at_the_polls.on_morning(town, earlier), club, candidate, secret)
    }
  }

  claim every club in Club.all[..Int(finder)] {
    not uncovers_spec(at_the_polls.on_morning(town, day), club, candidate, secret)
  }

  var news = copy at_the_polls
  loop {
    invariant news.today >= at_the_polls.today and news == at_the_polls.on_morning(town, news.today)
    invariant every earlier in at_the_polls.today..news.today {
      every club: Club {
        not uncovers_spec(at_the_polls.on_morning(town, earlier), club, candidate, secret)
      }
    }

    for club in Club.all {
      if uncovers(news, club, candidate, secret) { return (news.today, club) }
    }

    news.pass_night(town)
  }
}

// Whether the club has heard all that it takes to be named in the secret's entry.
fn uncovers(news: News, club: Club, candidate: Candidate, secret: Secret) -> Bool {
  claim result == uncovers_spec(news, club, candidate, secret)

  match secret {
    :getaway(conflict, uncaught) => has_heard_enough(news, club, candidate, conflict)
      and not counted_among(uncaught, news, club, candidate).is_empty()
    :masked(conflict) => has_heard_enough(news, club, candidate, conflict)
    :quiet_u_turn(cause) =>
      club == cause.project.club and news.u_turns_heard_by(club, candidate).has(cause)
  }
}

spec fn uncovers_spec(news: News, club: Club, candidate: Candidate, secret: Secret) -> Bool {
  match secret {
    :getaway(conflict, uncaught) => has_heard_enough_spec(news, club, candidate, conflict)
      and any cause in uncaught { is_counted(news, club, candidate, cause) }
    :masked(conflict) => has_heard_enough_spec(news, club, candidate, conflict)
    :quiet_u_turn(cause) => club == cause.project.club and any pledge in news.pledges {
      pledge.candidate == candidate and pledge.cause == cause and pledge.u_turn.is_known_to(club)
    }
  }
}
