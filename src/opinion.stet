// What a club makes of a candidate.
import ./causes { Cause, Conflict, can_deliver, conflicts_among, is_in_conflict }
import ./news { Candidate, News, is_counted, is_up_to_date }
import ./town { Club }

pub const kiss_points = 2
pub const contradiction_penalty = 2
pub const u_turn_penalty = 2

// The candidate kissed this club's baby.
pub data Kiss { candidate: Candidate, club: Club }

// The points come from these reasons alone, so a report that lists them explains the whole vote.
pub data Opinion {
  club: Club,
  kissed_baby: Bool,
  believed: List<Cause>,
  contradictions: List<Conflict>,
  u_turns: List<Cause>,
}

pub fn Opinion.points(self) -> Int {
  // These are the numbers that the player is told.
  claim result
    == 2 * Int(@kissed_baby)
      + @believed.sum(cause => pleasure(cause, @club))
      - 2 * @contradictions.size
      - 2 * @u_turns.count(cause => cause.project.club == @club)

  kiss = if @kissed_baby { kiss_points } else { 0 }
  pledges = @believed.sum(cause => cause.points_from(@club))
  u_turns = @u_turns.sum(cause => u_turn_points(cause, @club))
  kiss + pledges + u_turns - contradiction_penalty * @contradictions.size
}

// Only the club that wanted the cause minds that it was dropped.
pub fn u_turn_points(cause: Cause, club: Club) -> Int {
  if cause.project.club == club { -u_turn_penalty } else { 0 }
}

spec fn pleasure(cause: Cause, club: Club) -> Int {
  if cause.project.club == club { cause.delight } else if cause.ally == club { 2 } else { 0 }
}

pub fn opinion_of(candidate: Candidate, club: Club, news: News, kisses: [Kiss]) -> Opinion {
  // The first five claims give the whole opinion, a field at a time.
  claim result.club == club

  // A kiss counts with the baby's club alone, and for the one who gave it.
  claim result.kissed_baby == kisses.any(kiss => kiss.candidate == candidate and kiss.club == club)

  // It believes every pledge that it counts, except those that it has caught out.
  claim result.believed == news.counted_by(club, candidate)
    .filter(cause => { not is_in_conflict(cause, news.counted_by(club, candidate)) })

  // It finds one contradiction for each resource that those pledges overdraw.
  claim result.contradictions == conflicts_among(news.counted_by(club, candidate))

  // It holds a U-turn against the candidate once it has heard of it, and only then.
  claim every cause: Cause {
    result.u_turns.count_of(cause) == news.pledges.count(pledge => {
      pledge.candidate == candidate and pledge.u_turn.is_known_to(club) and pledge.cause == cause
    })
  }

  // This follows from those, and is kept as SPEC.md's own words: a club punishes a contradiction
  // only after it has heard all the pledges involved.
  claim every conflict in result.contradictions {
    not can_deliver(conflict.causes)
      and every cause in conflict.causes { is_counted(news, club, candidate, cause) }
  }

  // This follows too, and is kept as the harm that must never happen: a candidate who could keep
  // every pledge is never caught, except over one that they've dropped.
  claim if can_deliver(news.platform(candidate)) and is_up_to_date(news.pledges, club, candidate) {
    result.contradictions.is_empty()
  }

  counted = news.counted_by(club, candidate)
  contradictions = conflicts_among(counted)
  believed = counted.filter(cause => not contradictions.any(conflict => conflict.causes.has(cause)))
  Opinion {
    club,
    kissed_baby: kisses.has(Kiss { candidate, club }),
    believed,
    contradictions,
    u_turns: news.u_turns_heard_by(club, candidate),
  }
}

// The contradictions that the club holds against the candidate, as in its whole opinion.
pub fn contradictions_found(news: News, club: Club, candidate: Candidate) -> List<Conflict> {
  conflicts_among(news.counted_by(club, candidate))
}

// Whether the club has caught this pledge out. It may have caught others for the same resource,
// and not have heard of this one.
pub fn has_caught(news: News, club: Club, candidate: Candidate, cause: Cause) -> Bool {
  claim result == is_in_conflict(cause, news.counted_by(club, candidate))

  has_caught_any(news, club, candidate, [cause])
}

pub fn has_caught_any(news: News, club: Club, candidate: Candidate, causes: [Cause]) -> Bool {
  contradictions_found(news, club, candidate)
    .any(conflict => causes.any(cause => conflict.causes.has(cause)))
}

pub fn is_caught_anywhere(news: News, candidate: Candidate, cause: Cause) -> Bool {
  claim result == any club: Club { is_in_conflict(cause, news.counted_by(club, candidate)) }

  Club.all.any(club => has_caught(news, club, candidate, cause))
}
