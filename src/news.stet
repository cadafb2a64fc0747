// The pledges that have been made, and which clubs have heard of them.
//
// Only `announce`, `hold_meeting` and `pass_night` can change who has heard what.
import ./causes { Cause, Plot, can_deliver, money_needed }
import ./town { Club, Link, Town, club_count, gossip_nights, share_a_member }

pub type Candidate = player | rival

pub fn Candidate.opponent(self) -> Candidate {
  if self == :player { :rival } else { :player }
}

pub type Pledge {
  pub readonly candidate: Candidate,
  pub readonly cause: Cause,
  days_heard: [Size?; club_count] = [none; club_count],
}

// The day on which the club first heard of this pledge.
pub fn Pledge.heard_on(self, club: Club) -> Size? { @days_heard[Int(club)] }

pub fn Pledge.is_known_to(self, club: Club) -> Bool { @heard_on(club) is not none }

fn Pledge.tell(edit self, club: Club, today: Size) {
  if not @is_known_to(club) { @days_heard[Int(club)] = today }
}

fn Pledge.has_crossed(self, link: Link, today: Size) -> Bool {
  @heard_on(link.from) is some(day) and link.nights <= today - day
}

fn Pledge.after_gossip(self, town: Town, today: Size) -> Pledge {
  claim is_passed_on(self, result)
  claim every club: Club {
    if result.is_known_to(club) { could_hear_gossip(self, town, club) }
  }

  claim every club: Club {
    result.heard_on(club) == heard_by_morning(self, town, club, today)
  }

  var next = self
  for at, link in town.links {
    invariant is_passed_on(self, next) and is_dated(self, next, today)
    invariant every club: Club {
      next.is_known_to(club)
        == (@is_known_to(club)
          or any done in town.links[..at] { done.to == club and @has_crossed(done, today) })
    }

    if @has_crossed(link, today) { next.tell(link.to, today) }
  }

  next
}

// It's still the same pledge, and no club has forgotten it.
spec fn is_passed_on(before: Pledge, after: Pledge) -> Bool {
  after.candidate == before.candidate and after.cause == before.cause and every club: Club {
    if before.is_known_to(club) { after.heard_on(club) == before.heard_on(club) }
  }
}

spec fn could_hear_gossip(pledge: Pledge, town: Town, club: Club) -> Bool {
  pledge.is_known_to(club) or any source: Club {
    pledge.is_known_to(source) and share_a_member(town.voters, source, club)
  }
}

// Whether a club that shares a member with this one has known for long enough to have told it.
spec fn is_gossip_due(pledge: Pledge, town: Town, club: Club, morning: Int) -> Bool {
  any source: Club {
    pledge.heard_on(source) is some(day)
      and gossip_nights(town.voters, source, club) is some(nights)
      and day + nights <= morning
  }
}

// The day on which the club first heard, as of this morning, given the pledge as of last night.
spec fn heard_by_morning(pledge: Pledge, town: Town, club: Club, morning: Size) -> Size? {
  if pledge.is_known_to(club) { return pledge.heard_on(club) }
  if is_gossip_due(pledge, town, club, morning) { morning } else { none }
}

// Each club that has only just heard has today's date, from which its own gossip is timed.
spec fn is_dated(before: Pledge, after: Pledge, today: Int) -> Bool {
  every club: Club {
    if after.is_known_to(club) and not before.is_known_to(club) { after.heard_on(club) == today }
  }
}

// No club is said to have heard in the future, and none has had to wait for a neighbor's gossip
// longer than it takes to cross.
pub spec fn is_on_time(pledge: Pledge, town: Town, today: Int) -> Bool {
  every source: Club {
    if pledge.heard_on(source) is some(day) {
      day <= today and every club: Club {
        if gossip_nights(town.voters, source, club) is some(nights) and day + nights <= today {
          pledge.heard_on(club) is some(heard) and heard <= day + nights
        }
      }
    }
  }
}

pub type News { pub readonly today: Size = 1, pub readonly pledges: List<Pledge> = [] }

pub fn News.new() -> News { News {} }

// A pledge is made in front of the club that asked for it.
pub fn News.announce(edit self, candidate: Candidate, cause: Cause) {
  claim @pledges.size == old @pledges.size + 1 and @pledges[..old @pledges.size] == old @pledges
  claim @pledges.last() is some(made)
    and made.candidate == candidate
    and made.cause == cause
    and every club: Club { made.is_known_to(club) == (club == cause.project.club) }

  claim @today == old @today
  claim @pledges.last() is some(made) and made.heard_on(cause.project.club) == @today

  var pledge = Pledge { candidate, cause }
  pledge.tell(cause.project.club, @today)
  @pledges.push(pledge)
}

// The two clubs tell each other all that they've heard, about both candidates.
pub fn News.hold_meeting(edit self, first: Club, second: Club) {
  claim @pledges.size == old @pledges.size
  claim every at, before in old @pledges {
    is_passed_on(before, @pledges[at]) and every club: Club {
      @pledges[at].is_known_to(club)
        == if club == first or club == second {
          before.is_known_to(first) or before.is_known_to(second)
        } else {
          before.is_known_to(club)
        }
    }
  }

  claim @today == old @today
  claim every at, before in old @pledges { is_dated(before, @pledges[at], @today) }

  today = @today
  for edit pledge in @pledges {
    if pledge.is_known_to(first) or pledge.is_known_to(second) {
      pledge.tell(first, today)
      pledge.tell(second, today)
    }
  }
}

// Moves on to the next morning, when some gossip arrives.
pub fn News.pass_night(edit self, town: Town) {
  claim @pledges.size == old @pledges.size
  claim every at, before in old @pledges {
    is_passed_on(before, @pledges[at]) and every club: Club {
      if @pledges[at].is_known_to(club) { could_hear_gossip(before, town, club) }
    }
  }

  // Just the gossip that's due arrives, so none is early, late or lost.
  claim @today == old @today + 1
  claim every at, before in old @pledges {
    every club: Club {
      @pledges[at].heard_on(club) == heard_by_morning(before, town, club, @today)
    }
  }

  claim self == (old self).on_morning(town, @today)

  @today += 1
  today = @today
  for edit pledge in @pledges { pledge = pledge.after_gossip(town, today) }
}

// The news on a later morning, if only gossip moves until then.
pub spec fn News.on_morning(self, town: Town, morning: Size) -> News {
  decreases morning
  claim result.today == max(@today, morning)
  claim result.pledges.size == @pledges.size
  claim every at, before in @pledges { is_passed_on(before, result.pledges[at]) }

  if morning <= @today { return self }
  last_night = @on_morning(town, morning - 1)
  News {
    today: morning,
    pledges: last_night.pledges.map(pledge => overnight(pledge, town, morning)),
  }
}

spec fn overnight(pledge: Pledge, town: Town, morning: Size) -> Pledge {
  claim result.candidate == pledge.candidate and result.cause == pledge.cause
  claim every club: Club {
    result.heard_on(club) == heard_by_morning(pledge, town, club, morning)
  }

  var next = pledge
  for club in Club.all {
    next.days_heard[Int(club)] = heard_by_morning(pledge, town, club, morning)
  }

  next
}

// What the club has heard this candidate promise.
pub fn News.heard_by(self, club: Club, candidate: Candidate) -> List<Cause> {
  claim result.size
    == @pledges.count(pledge => pledge.candidate == candidate and pledge.is_known_to(club))
  claim every pledge in @pledges {
    if pledge.candidate == candidate and pledge.is_known_to(club) { result.has(pledge.cause) }
  }

  // Each counts once, and there's nothing else.
  claim every cause: Cause {
    result.count_of(cause) == @pledges.count(pledge => {
      pledge.candidate == candidate and pledge.is_known_to(club) and pledge.cause == cause
    })
  }

  claim if can_deliver(@platform(candidate)) { can_deliver(result) }

  proof a_part_needs_no_more(@pledges, club, candidate)
  @pledges
    .filter(pledge => pledge.candidate == candidate and pledge.is_known_to(club))
    .map(pledge => pledge.cause)
}

// All that the candidate has promised.
pub fn News.platform(self, candidate: Candidate) -> List<Cause> {
  claim result.size == @pledges.count(pledge => pledge.candidate == candidate)
  claim every pledge in @pledges {
    if pledge.candidate == candidate { result.has(pledge.cause) }
  }

  claim every cause: Cause {
    result.count_of(cause)
      == @pledges.count(pledge => pledge.candidate == candidate and pledge.cause == cause)
  }

  @pledges.filter(pledge => pledge.candidate == candidate).map(pledge => pledge.cause)
}

proof fn a_part_needs_no_more(pledges: [Pledge], club: Club, candidate: Candidate) {
  spec part = pledges
    .filter(pledge => pledge.candidate == candidate and pledge.is_known_to(club))
    .map(pledge => pledge.cause)
  spec whole = pledges.filter(pledge => pledge.candidate == candidate).map(pledge => pledge.cause)
  claim money_needed(part) <= money_needed(whole)
  claim every plot: Plot {
    part.count(cause => cause.cost == :land(plot))
      <= whole.count(cause => cause.cost == :land(plot))
  }

  if pledges.size > 0 {
    a_part_needs_no_more(pledges[..pledges.size - 1], club, candidate)
  }
}

// Stopping on the way makes no difference to where gossip gets.
pub proof fn gossip_goes_on(news: News, town: Town, sooner: Size, later: Size) {
  require sooner <= later
  claim news.on_morning(town, sooner).on_morning(town, later) == news.on_morning(town, later)

  if sooner < later { gossip_goes_on(news, town, sooner, later - 1) }
}
