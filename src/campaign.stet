// Whose turn it is, and what they may do. Both candidates move through `Campaign.play`.
import ./causes { Project }
import ./count { Count, count_votes }
import ./news {
  Candidate, News, Pledge, gossip_goes_on, is_on_time, is_retraction, is_shared, is_u_turn_on_time,
}
import ./opinion { Kiss }
import ./setup { Setup }
import ./town { Club }

// Eight days follow the babies. Two meetings, two plots and two sums of money fill six, and making
// one of the meetings a U-turn leaves room for a pledge on the seventh. So each candidate has to
// contradict themselves by the last day.
pub const last_day = 11
pub const polling_day = last_day + 1
pub const meetings_each = 2

pub type Move = kiss(Club) | promise(Project) | meet(Club, Club) | retract(Project, Club)
pub type Stage = turn(Candidate) | night | polling

pub type Refusal =
  | out_of_turn
  | babies_first
  | no_baby
  | already_kissed
  | already_promised
  | same_club
  | no_meetings_left
  | second_u_turn
  | not_own_pledge
  | pledge_unheard

pub type Campaign {
  pub readonly setup: Frozen<Setup>,
  pub readonly stage: Stage = :turn(:rival),
  pub readonly kisses: List<Kiss> = [],
  pub readonly meetings_spent_by: List<Candidate> = [],  // Spent on a meeting or on a U-turn.
  pub readonly news: News = News(),
}
  // No baby is kissed twice.
  claim every club: Club { @kisses.count(kiss => kiss.club == club) <= 1 }

  // Nothing is promised while there's a baby left.
  claim @news.pledges.is_empty() or every baby in @setup.babies {
    any kiss in @kisses { kiss.club == baby }
  }

  // Nobody spends more than their share of meetings.
  claim every candidate: Candidate {
    @meetings_spent_by.count(spender => spender == candidate) <= meetings_each
  }

  // Nobody goes back on more than one pledge.
  claim every candidate: Candidate {
    @news.pledges.count(pledge => pledge.candidate == candidate and pledge.is_retracted()) <= 1
  }

  // A cause is promised once, by one candidate.
  claim every project: Project {
    @news.pledges.count(pledge => pledge.cause.project == project) <= 1
  }

  // The polls open on polling day, and the campaign stops there.
  claim 1 <= @news.today <= polling_day and (@stage == :polling) == (@news.today == polling_day)

  // Each candidate makes one move a day, so nobody passes or moves twice.
  claim every candidate: Candidate {
    @kisses.count(kiss => kiss.candidate == candidate)
        + @news.pledges.count(pledge => pledge.candidate == candidate)
        + @meetings_spent_by.count(spender => spender == candidate)
      == @news.today - 1 + Int(has_moved_today(@stage, candidate))
  }

  // Whatever the moves, gossip is never held up.
  claim every pledge in @news.pledges { is_on_time(pledge.word, @setup.town, @news.today) }
  claim every pledge in @news.pledges { is_on_time(pledge.u_turn, @setup.town, @news.today) }
  claim every pledge in @news.pledges { is_u_turn_on_time(pledge, @setup.town, @news.today) }

  // No club hears of a U-turn before the pledge.
  claim every pledge in @news.pledges { is_heard_in_order(pledge) }

spec fn is_heard_in_order(pledge: Pledge) -> Bool {
  every club: Club {
    if pledge.u_turn.heard_on(club) is some(day) {
      pledge.heard_on(club) is some(earlier) and earlier <= day
    }
  }
}

spec fn has_moved_today(stage: Stage, candidate: Candidate) -> Bool {
  stage == :night or (stage == :turn(:player) and candidate == :rival)
}

pub fn Campaign.new(take setup: Setup) -> Campaign {
  claim result.stage == :turn(:rival) and result.news.today == 1

  Campaign { setup: Frozen.of(setup) }
}

pub fn Campaign.day(self) -> Int { @news.today }

fn Campaign.is_kissed(self, baby: Club) -> Bool { @kisses.any(kiss => kiss.club == baby) }

pub fn Campaign.babies_left(self) -> List<Club> {
  @setup.babies.filter(baby => not @is_kissed(baby))
}

pub fn Campaign.has_babies_left(self) -> Bool { @setup.babies.any(baby => not @is_kissed(baby)) }

pub fn Campaign.meetings_left(self, candidate: Candidate) -> Int {
  meetings_each - @meetings_spent_by.count(spender => spender == candidate)
}

pub fn Campaign.promised_by(self, project: Project) -> Candidate? {
  @news.pledges.first_where(pledge => pledge.cause.project == project)?.candidate
}

fn Campaign.has_made_u_turn(self, candidate: Candidate) -> Bool {
  @news.pledges.any(pledge => pledge.candidate == candidate and pledge.is_retracted())
}

fn Campaign.has_reached(self, project: Project, club: Club) -> Bool {
  @news.pledges.any(pledge => pledge.cause.project == project and pledge.is_known_to(club))
}

spec fn Campaign.is_past_the_babies(self) -> Bool {
  every baby in @setup.babies {
    any kiss in @kisses { kiss.club == baby }
  }
}

// Why the candidate whose turn it is can't make this move, if they can't.
pub fn Campaign.refusal(self, move: Move) -> Refusal? {
  // The rules are the same for both candidates, and nothing else is refused.
  claim (result is none)
    == (@stage is :turn(mover) and match move {
      :kiss(baby) => @setup.babies.has(baby) and @kisses.all(kiss => kiss.club != baby)
      :promise(project) =>
        @is_past_the_babies() and @news.pledges.all(pledge => pledge.cause.project != project)
      :meet(first, second) => @is_past_the_babies()
        and first != second
        and @meetings_spent_by.count_of(mover) < meetings_each
      :retract(project, club) => @is_past_the_babies()
        and @meetings_spent_by.count_of(mover) < meetings_each
        and @news.pledges.all(pledge => pledge.candidate != mover or not pledge.is_retracted())
        and @news.pledges.any(pledge => {
          pledge.candidate == mover and pledge.cause.project == project and pledge.is_known_to(club)
        })
    })

  :turn(candidate) = @stage else return :out_of_turn
  match move {
    :kiss(baby) if not @setup.babies.has(baby) => :no_baby
    :kiss(baby) if @is_kissed(baby) => :already_kissed
    :promise(_) | :meet(_, _) | :retract(_, _) if @has_babies_left() => :babies_first
    :promise(project) if @promised_by(project) is not none => :already_promised
    :retract(_, _) if @has_made_u_turn(candidate) => :second_u_turn
    :meet(_, _) | :retract(_, _) if @meetings_left(candidate) == 0 => :no_meetings_left
    :meet(first, second) if first == second => :same_club
    :retract(project, _) if @promised_by(project) != candidate => :not_own_pledge
    :retract(project, club) if not @has_reached(project, club) => :pledge_unheard
    else => none
  }
}

// Each meeting is listed one way round.
pub fn Campaign.legal_moves(self) -> List<Move> {
  claim every move in result { @refusal(move) is none }
  claim every project: Project {
    if @refusal(:promise(project)) is none { result.has(:promise(project)) }
  }

  claim every baby: Club {
    if @refusal(:kiss(baby)) is none { result.has(:kiss(baby)) }
  }

  claim every first: Club {
    every second: Club {
      if Int(first) < Int(second) and @refusal(:meet(first, second)) is none {
        result.has(:meet(first, second))
      }
    }
  }

  claim every project: Project {
    every club: Club {
      if @refusal(:retract(project, club)) is none { result.has(:retract(project, club)) }
    }
  }

  conceivable_moves(@news.pledges).filter(move => @refusal(move) is none)
}

fn conceivable_moves(pledges: [Pledge]) -> List<Move> {
  claim every baby: Club { result.has(:kiss(baby)) }
  claim every project: Project { result.has(:promise(project)) }
  claim every first: Club {
    every second: Club {
      if Int(first) < Int(second) { result.has(:meet(first, second)) }
    }
  }

  claim every pledge in pledges {
    every club: Club { result.has(:retract(pledge.cause.project, club)) }
  }

  kisses = Club.all.map(club => Move.kiss(club))
  promises = Project.all.map(project => Move.promise(project))
  kisses + promises + all_meetings() + all_u_turns(pledges)
}

fn all_meetings() -> List<Move> {
  claim every first: Club {
    every second: Club {
      if Int(first) < Int(second) { result.has(:meet(first, second)) }
    }
  }

  var moves = List<Move>()
  for at, first in Club.all {
    invariant every a: Club {
      every b: Club {
        if Int(a) < at and Int(a) < Int(b) { moves.has(:meet(a, b)) }
      }
    }

    moves += Club.all[at + 1..].map(second => Move.meet(first, second))
  }

  moves
}

fn all_u_turns(pledges: [Pledge]) -> List<Move> {
  claim every pledge in pledges {
    every club: Club { result.has(:retract(pledge.cause.project, club)) }
  }

  var moves = List<Move>()
  for pledge in pledges {
    moves += Club.all.map(club => Move.retract(pledge.cause.project, club))
  }

  moves
}

// The move is credited to the candidate whose turn it was, and does all that it should and no more.
pub spec fn is_played(before: Campaign, move: Move, after: Campaign) -> Bool {
  :turn(candidate) = before.stage else return false
  today = before.news.today
  after.setup == before.setup
    and after.news.today == today
    and after.stage == (if candidate == :rival { Stage.turn(:player) } else { Stage.night })
    and match move {
      :kiss(club) => after.kisses == before.kisses + [Kiss { candidate, club }]
        and after.meetings_spent_by == before.meetings_spent_by
        and after.news == before.news
      :promise(project) => after.kisses == before.kisses
        and after.meetings_spent_by == before.meetings_spent_by
        and is_announced(before.news, after.news, candidate, project)
        and after.news.pledges.last() is some(made)
        and before.setup.causes.has(made.cause)
      :meet(first, second) => after.kisses == before.kisses
        and after.meetings_spent_by == before.meetings_spent_by + [candidate]
        and have_met(before.news, after.news, first, second)
      :retract(project, club) => after.kisses == before.kisses
        and after.meetings_spent_by == before.meetings_spent_by + [candidate]
        and is_retraction(before.news, after.news, project, club)
    }
}

// There's one more pledge, which only the club that wants it has heard.
spec fn is_announced(before: News, after: News, candidate: Candidate, project: Project) -> Bool {
  after.pledges.last() is some(made)
    and after.pledges == before.pledges + [made]
    and made.candidate == candidate
    and made.cause.project == project
    and not made.is_retracted()
    and made.heard_on(project.club) == before.today
    and every club: Club { made.is_known_to(club) == (club == project.club) }
}

// Each of the two clubs has heard today what only the other knew, and nothing else has changed.
spec fn have_met(before: News, after: News, first: Club, second: Club) -> Bool {
  after.pledges.size == before.pledges.size and every at, was in before.pledges {
    now = after.pledges[at]
    now.candidate == was.candidate
      and now.cause == was.cause
      and is_shared(was.word, now.word, first, second, before.today)
      and is_shared(was.u_turn, now.u_turn, first, second, before.today)
  }
}

pub fn Campaign.play(edit self, move: Move) {
  // These three say all that a move does.
  claim fails == (old @refusal(move) is not none)
  claim if fails { identical(self, old self) }
  claim if succeeds { is_played(old self, move, self) }

  // This follows from `is_played`. It's kept as SPEC.md's own words for how news travels by day: a
  // pledge that's already been made only gets further at a meeting.
  claim every at, before in old @news.pledges {
    every club: Club {
      if @news.pledges[at].is_known_to(club) and not before.is_known_to(club) {
        move is :meet(first, second) and (club == first or club == second)
      }
    }
  }

  // Likewise, a club only hears of a U-turn by day if it's told, or at a meeting. This adds to
  // `is_played` that it's the pledge's own candidate who tells it.
  claim every at, before in old @news.pledges {
    every club: Club {
      if @news.pledges[at].u_turn.is_known_to(club) and not before.u_turn.is_known_to(club) {
        (move == :retract(before.cause.project, club) and old @stage == :turn(before.candidate))
          or (move is :meet(first, second)
            and ((club == first and before.u_turn.is_known_to(second))
              or (club == second and before.u_turn.is_known_to(first))))
      }
    }
  }

  if @refusal(move) is some(reason) { fail reason }
  :turn(candidate) = @stage else panic("a move out of turn is refused")
  match move {
    :kiss(club) => @kisses.push(Kiss { candidate, club })
    :promise(project) => @news.announce(candidate, @setup.cause(project))
    :meet(first, second) => {
      @meetings_spent_by.push(candidate)
      @news.hold_meeting(first, second)
    }
    :retract(project, club) => {
      spec before = @news
      proof is_the_only_pledge(before.pledges, project, candidate, club)
      @meetings_spent_by.push(candidate)
      @news.retract(project, club)
      proof retracts_just_one(before, @news, project, club, candidate)
    }
  }

  // The last word is worth a good deal, and goes to the player, who can't search as the rival does.
  @stage = if candidate == :rival { :turn(:player) } else { :night }
}

// `refusal` only finds one pledge that fits a U-turn, while `News.retract` changes every pledge of
// the project. This says that they're the same. `play` needs it for two of Campaign's claims: that
// nobody goes back on more than one pledge, and that no club hears of a U-turn before the pledge.
proof fn is_the_only_pledge(pledges: [Pledge], project: Project, owner: Candidate, club: Club) {
  require pledges.count(pledge => pledge.cause.project == project) <= 1
  require any pledge in pledges {
    pledge.cause.project == project and pledge.candidate == owner and pledge.is_known_to(club)
  }

  claim every pledge in pledges {
    if pledge.cause.project == project { pledge.candidate == owner and pledge.is_known_to(club) }
  }
}

// For Campaign's claim that nobody goes back on more than one pledge: a U-turn adds at most one to
// its owner's retracted pledges, and none to the opponent's.
proof fn retracts_just_one(
  before: News,
  after: News,
  project: Project,
  told: Club,
  owner: Candidate,
) {
  require is_retraction(before, after, project, told)
  require before.pledges.count(pledge => pledge.cause.project == project) <= 1
  require every pledge in before.pledges {
    if pledge.cause.project == project { pledge.candidate == owner }
  }

  claim every who: Candidate {
    after.pledges.count(pledge => pledge.candidate == who and pledge.is_retracted())
      <= before.pledges.count(pledge => pledge.candidate == who and pledge.is_retracted())
        + Int(who == owner)
  }

  retracts_no_more(before.pledges, after.pledges, project, :player)
  retracts_no_more(before.pledges, after.pledges, project, :rival)
}

// The induction behind `retracts_just_one`, and so for the same claim.
proof fn retracts_no_more(before: [Pledge], after: [Pledge], project: Project, who: Candidate) {
  require after.size == before.size
  require every at, was in before {
    after[at].candidate == was.candidate
      and (was.cause.project == project or after[at].is_retracted() == was.is_retracted())
  }

  claim after.count(pledge => pledge.candidate == who and pledge.is_retracted())
    <= before.count(pledge => pledge.candidate == who and pledge.is_retracted())
      + before.count(pledge => pledge.candidate == who and pledge.cause.project == project)

  if before.size > 0 {
    retracts_no_more(before[..before.size - 1], after[..after.size - 1], project, who)
  }
}

pub fn Campaign.sleep(edit self) {
  require @stage == :night

  // Just one night's gossip happens, and then it's Crake's turn or the vote.
  claim @news == (old @news).on_morning(@setup.town, old @news.today + 1)
  claim @stage == if old @news.today == last_day { Stage.polling } else { Stage.turn(:rival) }
  claim identical(self, Campaign { ..old self, news: @news, stage: @stage })

  // The forecast comes true: a night never changes it, not even the last.
  claim @news.on_morning(@setup.town, polling_day)
    == (old @news).on_morning(@setup.town, polling_day)

  proof gossip_goes_on(@news, @setup.town, @news.today + 1, polling_day)
  @news.pass_night(@setup.town)
  @stage = if @news.today == polling_day { :polling } else { :turn(:rival) }
}

// Who will have heard what by polling day, if from now on only gossip moves.
pub fn Campaign.news_at_the_polls(self) -> News {
  claim result == @news.on_morning(@setup.town, polling_day)
  claim result.today == polling_day
  claim if @stage == :polling { result == @news }

  var news = copy @news
  while news.today < polling_day {
    invariant news == @news.on_morning(@setup.town, news.today)

    news.pass_night(@setup.town)
  }

  news
}

// The count that would follow from that. On polling day, it's the real count.
pub fn Campaign.forecast(self) -> Count {
  claim result == count_votes(@setup.town, @news.on_morning(@setup.town, polling_day), @kisses)
  claim if @stage == :polling { result == count_votes(@setup.town, @news, @kisses) }

  count_votes(@setup.town, @news_at_the_polls(), @kisses)
}
