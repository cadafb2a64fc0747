// Tells what comes out after the polls close.
import ./campaign { polling_day }
import ./causes { Cause, Conflict, conflicts_among, is_in_conflict, overdraws }
import ./news { Candidate, News, Pledge, is_counted }
import ./opinion { has_any_club_caught, opinion_of }
import ./town { Club, Town }
import ./words

// A contradiction that hasn't come out in full, with those of its pledges that no club has caught
// out. There may be none, if each was only caught out along with a retracted pledge.
data Secret { conflict: Conflict, uncaught: List<Cause> }

spec fn is_unnoticed(news: News, candidate: Candidate, cause: Cause) -> Bool {
  every club: Club { not is_in_conflict(cause, news.counted_by(club, candidate)) }
}

spec fn got_away(news: News, candidate: Candidate, cause: Cause) -> Bool {
  is_in_conflict(cause, news.platform(candidate)) and is_unnoticed(news, candidate, cause)
}

// Whether the club has heard enough of the conflict's own pledges to overdraw its resource.
spec fn has_heard_enough(news: News, club: Club, candidate: Candidate, conflict: Conflict) -> Bool {
  heard = conflict.causes.filter(cause => is_counted(news, club, candidate, cause))
  overdraws(heard, conflict.resource)
}

spec fn is_out(news: News, candidate: Candidate, conflict: Conflict) -> Bool {
  any club: Club { has_heard_enough(news, club, candidate, conflict) }
}

fn secrets(news: News, candidate: Candidate) -> List<Secret> {
  // Every pledge that got away is here, and no other is said to have.
  claim every cause: Cause {
    result.any(secret => secret.uncaught.has(cause)) == got_away(news, candidate, cause)
  }

  // If none of its pledges got away, a contradiction is here just when no club has heard enough.
  claim every secret in result {
    not secret.uncaught.is_empty() or not is_out(news, candidate, secret.conflict)
  }

  claim every conflict in conflicts_among(news.platform(candidate)) {
    is_out(news, candidate, conflict) or result.any(secret => secret.conflict == conflict)
  }

  // Each is a real contradiction among the pledges that the candidate hasn't retracted.
  claim every secret in result {
    conflicts_among(news.platform(candidate)).has(secret.conflict)
      and every cause in secret.uncaught { secret.conflict.causes.has(cause) }
  }

  // No club punished the candidate at the polls for a pledge that's said to have got away.
  claim every secret in result {
    every club: Club {
      every conflict in opinion_of(candidate, club, news, []).contradictions {
        every cause in secret.uncaught { not conflict.causes.has(cause) }
      }
    }
  }

  conflicts_among(news.platform(candidate))
    .map(conflict => Secret {
      conflict,
      uncaught: uncaught_among(conflict.causes, news, candidate),
    })
    .filter(
      secret => not secret.uncaught.is_empty() or is_unheard(news, candidate, secret.conflict)
    )
}

fn uncaught_among(causes: [Cause], news: News, candidate: Candidate) -> List<Cause> {
  claim every cause: Cause {
    result.has(cause) == (causes.has(cause) and is_unnoticed(news, candidate, cause))
  }

  causes.filter(cause => not has_any_club_caught(news, candidate, cause))
}

fn is_unheard(news: News, candidate: Candidate, conflict: Conflict) -> Bool {
  claim result == not is_out(news, candidate, conflict)

  not Club.all.any(club => knows_of(news, club, candidate, conflict))
}

fn knows_of(news: News, club: Club, candidate: Candidate, conflict: Conflict) -> Bool {
  claim result == has_heard_enough(news, club, candidate, conflict)

  found = conflicts_among(heard_among(conflict.causes, news, club, candidate))
  found.map(other => other.resource).has(conflict.resource)
}

fn heard_among(causes: [Cause], news: News, club: Club, candidate: Candidate) -> List<Cause> {
  claim result == causes.filter(cause => is_counted(news, club, candidate, cause))

  heard = news.counted_by(club, candidate)
  causes.filter(cause => heard.has(cause))
}

// Whether the pledge was dropped, and the club that wanted it has yet to hear.
fn is_quietly_dropped(pledge: Pledge) -> Bool {
  pledge.is_retracted() and not pledge.u_turn.is_known_to(pledge.cause.project.club)
}

// Says which contradictions and U-turns hadn't come out, given the news on polling day, and when
// they will.
pub fn aftermath(town: Town, news: News) -> Text {
  // It never says that everything came out while there's a contradiction that no club knows of.
  claim if result == "Every contradiction came out before the vote." {
    every candidate: Candidate {
      every conflict in conflicts_among(news.platform(candidate)) {
        is_out(news, candidate, conflict)
      }
    }
  }

  var lines = List<Text>()
  for candidate in Candidate.all {
    lines += secrets(news, candidate).map(secret => secret_entry(town, news, candidate, secret))
    for at, pledge in news.pledges {
      if pledge.candidate != candidate or not is_quietly_dropped(pledge) { continue }
      project = pledge.cause.project
      day = day_u_turn_arrives(town, news, at, project.club)
      discovery = "The {project.club.title} hear of it {too_late(day)}."
      lines.push(
        words.wrapped("{words.name(candidate)} went back on {project.name}. {discovery}", "  ")
      )
    }
  }

  if lines.is_empty() { return "Every contradiction came out before the vote." }
  "After the polls close, the gossip goes on.\n{lines.join("\n")}"
}

fn secret_entry(town: Town, news: News, candidate: Candidate, secret: Secret) -> Text {
  var promise = "{words.name(candidate)} promised {words.contradiction(secret.conflict)}"
  if secret.uncaught.is_empty() {
    dropped = news.pledges.first_where(pledge => {
      pledge.candidate == candidate and pledge.is_retracted()
    }) else panic("its pledges were caught out along with a retracted one")

    promise.add(", but only the clash with {dropped.cause.project.name} came out")
  } else if secret.uncaught != secret.conflict.causes {
    promise.add(", and got away with {words.cause_names(secret.uncaught)}")
  }

  (day, club) = first_to_catch(town, news, candidate, secret)
  discovery = if secret.uncaught.is_empty() { "learn the truth" } else { "smell a rat" }
  words.wrapped("{promise}. The {club.title} are the first to {discovery}, {too_late(day)}.", "  ")
}

fn too_late(day: Int) -> Text { "{(day - polling_day).with_noun("day", "days")} too late" }

// The first day from polling day on that the club knows of the U-turn on the pledge at this
// position. This ends because gossip reaches every club of an invented town.
fn day_u_turn_arrives(town: Town, at_the_polls: News, at: Size, club: Club) -> Size {
  require at < at_the_polls.pledges.size
  claim result >= at_the_polls.today
  claim at_the_polls.on_morning(town, result).pledges[at].u_turn.is_known_to(club)
  claim every earlier in at_the_polls.today..result {
    not at_the_polls.on_morning(town, earlier).pledges[at].u_turn.is_known_to(club)
  }

  var news = copy at_the_polls
  while not news.pledges[at].u_turn.is_known_to(club) {
    invariant news.today >= at_the_polls.today and news == at_the_polls.on_morning(town, news.today)

    news.pass_night(town)
  }

  news.today
}

// If any of its pledges got away, the club has to have heard one of those too.
spec fn uncovers(news: News, club: Club, candidate: Candidate, secret: Secret) -> Bool {
  has_heard_enough(news, club, candidate, secret.conflict)
    and (secret.uncaught.is_empty()
      or any cause in secret.uncaught { is_counted(news, club, candidate, cause) })
}

// This ends because gossip reaches every club of an invented town.
fn first_to_catch(
  town: Town,
  at_the_polls: News,
  candidate: Candidate,
  secret: Secret,
) -> (Size, Club) {
  spec day = result.0
  spec finder = result.1
  claim day >= at_the_polls.today

  // No club is credited with a contradiction that it hasn't heard.
  claim has_heard_enough(at_the_polls.on_morning(town, day), finder, candidate, secret.conflict)
  claim uncovers(at_the_polls.on_morning(town, day), finder, candidate, secret)

  // No club uncovers it on an earlier day, or on that day and earlier in the alphabet.
  claim every earlier in at_the_polls.today..day {
    every club: Club {
      not uncovers(at_the_polls.on_morning(town, earlier), club, candidate, secret)
    }
  }

  claim every club in Club.all[..Int(finder)] {
    not uncovers(at_the_polls.on_morning(town, day), club, candidate, secret)
  }

  var news = copy at_the_polls
  loop {
    invariant news.today >= at_the_polls.today and news == at_the_polls.on_morning(town, news.today)
    invariant every earlier in at_the_polls.today..news.today {
      every club: Club {
        not uncovers(at_the_polls.on_morning(town, earlier), club, candidate, secret)
      }
    }

    for club in Club.all {
      if knows_of(news, club, candidate, secret.conflict)
          and (secret.uncaught.is_empty()
            or not heard_among(secret.uncaught, news, club, candidate).is_empty()) {
        return (news.today, club)
      }
    }

    news.pass_night(town)
  }
}
