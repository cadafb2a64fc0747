// The pledges and U-turns that have been made, and which clubs have heard of them.
//
// Only `announce`, `retract`, `hold_meeting` and `pass_night` can change who has heard what.
import ./causes { Cause, Plot, Project, can_deliver, money_needed }
import ./town { Club, Link, Town, club_count, gossip_nights, share_a_member }

pub type Candidate = player | rival

pub fn Candidate.opponent(self) -> Candidate {
  if self == :player { :rival } else { :player }
}

// How far one piece of news has spread.
pub type Rumor { days_heard: [Size?; club_count] = [none; club_count] }

// The day on which the club first heard it.
pub fn Rumor.heard_on(self, club: Club) -> Size? { @days_heard[Int(club)] }

pub fn Rumor.is_known_to(self, club: Club) -> Bool { @heard_on(club) is not none }

fn Rumor.tell(edit self, club: Club, today: Size) {
  if not @is_known_to(club) { @days_heard[Int(club)] = today }
}

fn Rumor.share(edit self, first: Club, second: Club, today: Size) {
  claim is_shared(old self, self, first, second, today)

  if @is_known_to(first) or @is_known_to(second) {
    @tell(first, today)
    @tell(second, today)
  }
}

// If just one of the two clubs knew, the other has heard today. Nothing else has changed.
pub spec fn is_shared(before: Rumor, after: Rumor, first: Club, second: Club, today: Int) -> Bool {
  is_raised = before.is_known_to(first) or before.is_known_to(second)
  every club: Club {
    if is_raised and (club == first or club == second) and not before.is_known_to(club) {
      after.heard_on(club) == today
    } else {
      after.heard_on(club) == before.heard_on(club)
    }
  }
}

// What a rumor is about. A U-turn comes with who has heard its pledge, as of this morning.
type Topic = pledge | u_turn(Rumor)

fn Rumor.has_crossed(self, topic: Topic, link: Link, today: Size) -> Bool {
  day = @heard_on(link.from) else return false
  match topic {
    :pledge => link.nights <= today - day
    // A U-turn is better gossip, but means nothing to a club that hasn't heard the pledge.
    :u_turn(word) => link.nights - 1 <= today - day and word.is_known_to(link.to)
  }
}

fn Rumor.after_gossip(self, topic: Topic, town: Town, today: Size) -> Rumor {
  claim every club: Club {
    result.heard_on(club) == heard_by_morning(self, topic, town, club, today)
  }

  var next = self
  for at, link in town.links {
    invariant is_remembered(self, next) and is_dated(self, next, today)
    invariant every club: Club {
      next.is_known_to(club)
        == (@is_known_to(club)
          or any done in town.links[..at] { done.to == club and @has_crossed(topic, done, today) })
    }

    if @has_crossed(topic, link, today) { next.tell(link.to, today) }
  }

  next
}

spec fn is_remembered(before: Rumor, after: Rumor) -> Bool {
  every club: Club {
    if before.is_known_to(club) { after.heard_on(club) == before.heard_on(club) }
  }
}

// Whether a club that shares a member with this one has known for long enough to have told it. A
// U-turn takes one night less than a pledge, but isn't due at a club until its pledge is there.
spec fn is_gossip_due(rumor: Rumor, topic: Topic, town: Town, club: Club, morning: Int) -> Bool {
  any source: Club {
    rumor.heard_on(source) is some(day)
      and gossip_nights(town.voters, source, club) is some(nights)
      and match topic {
        :pledge => day + nights <= morning
        :u_turn(word) => day + nights - 1 <= morning and word.is_known_to(club)
      }
  }
}

// The day on which the club first heard, as of this morning, given the rumor as of last night.
spec fn heard_by_morning(
  rumor: Rumor,
  topic: Topic,
  town: Town,
  club: Club,
  morning: Size,
) -> Size? {
  if rumor.is_known_to(club) { return rumor.heard_on(club) }
  if is_gossip_due(rumor, topic, town, club, morning) { morning } else { none }
}

// Each club that has only just heard has today's date, from which its own gossip is timed.
spec fn is_dated(before: Rumor, after: Rumor, today: Int) -> Bool {
  every club: Club {
    if after.is_known_to(club) and not before.is_known_to(club) { after.heard_on(club) == today }
  }
}

// No club is said to have heard in the future, and none has had to wait for a neighbor's gossip
// longer than it takes to cross.
pub spec fn is_on_time(rumor: Rumor, town: Town, today: Int) -> Bool {
  every source: Club {
    if rumor.heard_on(source) is some(day) {
      day <= today and every club: Club {
        if gossip_nights(town.voters, source, club) is some(nights) and day + nights <= today {
          rumor.heard_on(club) is some(heard) and heard <= day + nights
        }
      }
    }
  }
}

pub type Pledge {
  pub readonly candidate: Candidate,
  pub readonly cause: Cause,
  pub readonly word: Rumor = Rumor {},    // Who has heard that it was made.
  pub readonly u_turn: Rumor = Rumor {},  // Who has heard that it was dropped, if it was.
}

pub fn Pledge.heard_on(self, club: Club) -> Size? { @word.heard_on(club) }

pub fn Pledge.is_known_to(self, club: Club) -> Bool { @word.is_known_to(club) }

pub fn Pledge.is_retracted(self) -> Bool {
  claim result == any club: Club { @u_turn.is_known_to(club) }

  Club.all.any(club => @u_turn.is_known_to(club))
}

// A club counts a pledge from when it hears it until it hears that it was dropped.
pub fn Pledge.counts_with(self, club: Club) -> Bool {
  @is_known_to(club) and not @u_turn.is_known_to(club)
}

// A club that had already heard the pledge has waited a night less for a neighbor's word of the
// U-turn. Gossip only moves by night, so it always takes at least one.
pub spec fn is_u_turn_on_time(pledge: Pledge, town: Town, today: Int) -> Bool {
  every source: Club {
    every club: Club {
      if pledge.u_turn.heard_on(source) is some(day)
          and gossip_nights(town.voters, source, club) is some(nights) {
        due = day + max(nights - 1, 1)
        if due <= today and pledge.heard_on(club) is some(pledged) and pledged < due {
          pledge.u_turn.heard_on(club) is some(heard) and heard <= due
        }
      }
    }
  }
}

// It's still the same pledge, retracted only if it was before, and no club has forgotten anything.
spec fn is_passed_on(before: Pledge, after: Pledge) -> Bool {
  after.candidate == before.candidate
    and after.cause == before.cause
    and after.is_retracted() == before.is_retracted()
    and is_remembered(before.word, after.word)
    and is_remembered(before.u_turn, after.u_turn)
}

pub type News { pub readonly today: Size = 1, pub readonly pledges: List<Pledge> = [] }

pub fn News.new() -> News { News {} }

// A pledge is made in front of the club that asked for it.
pub fn News.announce(edit self, candidate: Candidate, cause: Cause) {
  claim @pledges.size == old @pledges.size + 1 and @pledges[..old @pledges.size] == old @pledges
  claim @pledges.last() is some(made)
    and made.candidate == candidate
    and made.cause == cause
    and every club: Club { made.is_known_to(club) == (club == cause.project.club) }

  claim @today == old @today
  claim @pledges.last() is some(made) and made.heard_on(cause.project.club) == @today
  claim @pledges.last() is some(made) and not made.is_retracted()

  var pledge = Pledge { candidate, cause }
  pledge.word.tell(cause.project.club, @today)
  @pledges.push(pledge)
}

// Tells one club that the pledge of this project has been dropped.
pub fn News.retract(edit self, project: Project, club: Club) {
  claim @today == old @today and is_retraction(old self, self, project, club)

  today = @today
  for edit pledge in @pledges {
    if pledge.cause.project == project { pledge.u_turn.tell(club, today) }
  }
}

// The club that's told has heard of this U-turn today, and nothing else has changed.
pub spec fn is_retraction(before: News, after: News, project: Project, told: Club) -> Bool {
  after.pledges.size == before.pledges.size and every at, was in before.pledges {
    now = after.pledges[at]
    now.candidate == was.candidate
      and now.cause == was.cause
      and now.word == was.word
      and every club: Club {
        if was.cause.project == project and club == told and not was.u_turn.is_known_to(club) {
          now.u_turn.heard_on(club) == before.today
        } else {
          now.u_turn.heard_on(club) == was.u_turn.heard_on(club)
        }
      }
  }
}

// The two clubs tell each other all that they've heard, about both candidates.
pub fn News.hold_meeting(edit self, first: Club, second: Club) {
  claim @pledges.size == old @pledges.size
  claim every at, before in old @pledges {
    is_passed_on(before, @pledges[at])
      and is_shared(before.word, @pledges[at].word, first, second, @today)
      and is_shared(before.u_turn, @pledges[at].u_turn, first, second, @today)
  }

  claim @today == old @today

  today = @today
  for edit pledge in @pledges {
    pledge.word.share(first, second, today)
    pledge.u_turn.share(first, second, today)
  }
}

// Moves on to the next morning, when some gossip arrives.
pub fn News.pass_night(edit self, town: Town) {
  // These two say all that a night does.
  claim @today == old @today + 1
  claim self == (old self).on_morning(town, @today)

  // Just the gossip that's due arrives, so none is early, late or lost. This spells `on_morning`
  // out for one night, in the form that `Campaign.sleep` needs to keep Campaign's claims.
  claim @pledges.size == old @pledges.size
  claim every at, before in old @pledges {
    is_passed_on(before, @pledges[at]) and every club: Club {
      @pledges[at].heard_on(club) == heard_by_morning(before.word, :pledge, town, club, @today)
        and @pledges[at].u_turn.heard_on(club)
          == heard_by_morning(before.u_turn, :u_turn(@pledges[at].word), town, club, @today)
    }
  }

  // The next two follow from those. They're kept as SPEC.md's own words, for a pledge and for a
  // U-turn: news travels only through shared members.
  claim every at, before in old @pledges {
    every club: Club {
      if @pledges[at].is_known_to(club) { could_hear_gossip(before.word, town, club) }
    }
  }

  claim every at, before in old @pledges {
    every club: Club {
      if @pledges[at].u_turn.is_known_to(club) { could_hear_gossip(before.u_turn, town, club) }
    }
  }

  @today += 1
  today = @today
  for edit pledge in @pledges {
    pledge.word = pledge.word.after_gossip(:pledge, town, today)
    if pledge.is_retracted() {
      pledge.u_turn = pledge.u_turn.after_gossip(:u_turn(pledge.word), town, today)
    }
  }
}

// Whether the club knew already, or shares a member with one that did.
spec fn could_hear_gossip(rumor: Rumor, town: Town, club: Club) -> Bool {
  rumor.is_known_to(club) or any source: Club {
    rumor.is_known_to(source) and share_a_member(town.voters, source, club)
  }
}

// The news on a later morning, if only gossip moves until then.
pub spec fn News.on_morning(self, town: Town, morning: Size) -> News {
  decreases morning
  claim result.today == max(@today, morning)
  claim result.pledges.size == @pledges.size
  claim every at, before in @pledges { is_passed_on(before, result.pledges[at]) }

  if morning <= @today { return self }
  last_night = @on_morning(town, morning - 1)
  News {
    today: morning,
    pledges: last_night.pledges.map(pledge => Pledge {
      ..pledge,
      word: overnight(pledge.word, :pledge, town, morning),
      u_turn: overnight(
        pledge.u_turn,
        :u_turn(overnight(pledge.word, :pledge, town, morning)),
        town,
        morning,
      ),
    }),
  }
}

spec fn overnight(rumor: Rumor, topic: Topic, town: Town, morning: Size) -> Rumor {
  claim every club: Club {
    result.heard_on(club) == heard_by_morning(rumor, topic, town, club, morning)
  }

  var next = rumor
  for club in Club.all {
    next.days_heard[Int(club)] = heard_by_morning(rumor, topic, town, club, morning)
  }

  next
}

// Whether the club counts this pledge: it has heard it, and no U-turn on it.
pub spec fn is_counted(news: News, club: Club, candidate: Candidate, cause: Cause) -> Bool {
  any pledge in news.pledges {
    pledge.candidate == candidate
      and pledge.cause == cause
      and pledge.is_known_to(club)
      and not pledge.u_turn.is_known_to(club)
  }
}

// The candidate's pledges that the club counts.
pub fn News.counted_by(self, club: Club, candidate: Candidate) -> List<Cause> {
  claim result.size
    == @pledges.count(pledge => pledge.candidate == candidate and pledge.counts_with(club))
  claim every cause: Cause {
    result.has(cause) == is_counted(self, club, candidate, cause)
  }

  // Each is listed once, and there's nothing else.
  claim every cause: Cause {
    result.count_of(cause) == @pledges.count(pledge => {
      pledge.candidate == candidate and pledge.counts_with(club) and pledge.cause == cause
    })
  }

  claim if can_deliver(@platform(candidate)) and is_up_to_date(@pledges, club, candidate) {
    can_deliver(result)
  }

  proof a_part_needs_no_more(@pledges, club, candidate)
  @pledges
    .filter(pledge => pledge.candidate == candidate and pledge.counts_with(club))
    .map(pledge => pledge.cause)
}

// Whether the club isn't still counting a pledge that the candidate has dropped.
pub spec fn is_up_to_date(pledges: [Pledge], club: Club, candidate: Candidate) -> Bool {
  every pledge in pledges {
    if pledge.candidate == candidate and pledge.counts_with(club) { not pledge.is_retracted() }
  }
}

// What the club has heard this candidate go back on.
pub fn News.u_turns_heard_by(self, club: Club, candidate: Candidate) -> List<Cause> {
  @pledges
    .filter(pledge => pledge.candidate == candidate and pledge.u_turn.is_known_to(club))
    .map(pledge => pledge.cause)
}

// All that the candidate has promised, and not gone back on.
pub fn News.platform(self, candidate: Candidate) -> List<Cause> {
  claim result.size
    == @pledges.count(pledge => pledge.candidate == candidate and not pledge.is_retracted())
  claim every pledge in @pledges {
    if pledge.candidate == candidate and not pledge.is_retracted() { result.has(pledge.cause) }
  }

  claim every cause: Cause {
    result.count_of(cause) == @pledges.count(pledge => {
      pledge.candidate == candidate and not pledge.is_retracted() and pledge.cause == cause
    })
  }

  @pledges
    .filter(pledge => pledge.candidate == candidate and not pledge.is_retracted())
    .map(pledge => pledge.cause)
}

proof fn a_part_needs_no_more(pledges: [Pledge], club: Club, candidate: Candidate) {
  spec part = pledges
    .filter(pledge => pledge.candidate == candidate and pledge.counts_with(club))
    .map(pledge => pledge.cause)
  spec whole = pledges
    .filter(pledge => pledge.candidate == candidate and not pledge.is_retracted())
    .map(pledge => pledge.cause)
  claim if is_up_to_date(pledges, club, candidate) { money_needed(part) <= money_needed(whole) }
  claim if is_up_to_date(pledges, club, candidate) {
    every plot: Plot {
      part.count(cause => cause.cost == :land(plot))
        <= whole.count(cause => cause.cost == :land(plot))
    }
  }

  if pledges.size > 0 {
    a_part_needs_no_more(pledges[..pledges.size - 1], club, candidate)
  }
}

// Stopping on the way makes no difference to where gossip gets.
pub proof fn gossip_goes_on(news: News, town: Town, sooner: Size, later: Size) {
  require sooner <= later
  claim news.on_morning(town, sooner).on_morning(town, later) == news.on_morning(town, later)

  if sooner < later { gossip_goes_on(news, town, sooner, later - 1) }
}
