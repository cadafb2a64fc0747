// Tells what happens during the campaign.
import ./campaign { Campaign, Move, polling_day }
import ./causes { Cause }
import ./news { Candidate, News }
import ./opinion { contradictions_found, has_caught }
import ./town { Club }
import ./words

table reaction(baby: Club) -> Str {
  :anglers     => "who takes the bait"
  :beekeepers  => "who is sticky"
  :choristers  => "who hits a top C"
  :dancers     => "who kicks in perfect time"
  :engineers   => "who springs a leak"
  :footballers => "who rolls about clutching a shin"
  :gardeners   => "who tastes of compost"
  :historians  => "who has seen it all before"
}

// Describes a move, given the campaign just before it and just after.
pub fn move_made(candidate: Candidate, move: Move, before: Campaign, after: Campaign) -> Text {
  var lines =
    [words.wrapped(headline(candidate, move, before))] + reactions(before.news, after.news)
  if before.has_babies_left() and not after.has_babies_left() {
    lines.push("That was the last baby in town. From now on it will have to be promises.")
  }

  lines.join("\n")
}

fn headline(candidate: Candidate, move: Move, before: Campaign) -> Text {
  (kisses, promises, brings) = match candidate {
    :player => ("You kiss", "You promise", "You bring")
    :rival => ("Crake kisses", "Crake promises", "Crake brings")
  }

  match move {
    :kiss(club) => "{kisses} {club.baby}, {reaction(club)}. The {club.title} melt."
    :promise(project) => {
      cost = match before.setup.cause(project).cost {
        :money(price) => "for {price}k"
        :land(plot) => "on {plot.title}"
      }

      "{promises} the {project.club.title} {project.wording}, {cost}."
    }
    :meet(first, second) => {
      swapped = news_to_swap(before.news, first, second)
      talk = if swapped.is_empty() { "the weather" } else { words.listed(swapped) }
      "{brings} the {first.title} and the {second.title} together. They talk about {talk}."
    }
    :retract(project, club) => match candidate {
      :player => "You tell the {club.title} that you've gone back on {project.name}."
      :rival => "Crake tells the {club.title} that he's gone back on {project.name}."
    }
  }
}

// What just one of the two clubs has heard.
fn news_to_swap(news: News, first: Club, second: Club) -> List<Text> {
  var topics = List<Text>()
  for pledge in news.pledges {
    if pledge.is_known_to(first) != pledge.is_known_to(second) {
      topics.push(words.pledge(pledge.candidate, pledge.cause))
    }

    if pledge.u_turn.is_known_to(first) != pledge.u_turn.is_known_to(second) {
      topics.push(words.u_turn(pledge.candidate, pledge.cause))
    }
  }

  topics
}

// Says how a move of the player's would change polling day, given the campaign without it and with.
pub fn preview(before: Campaign, after: Campaign) -> Text {
  count = after.forecast()
  yours = count.votes_for(:player)
  gain = words.signed(yours - before.forecast().votes_for(:player))
  totals = "If only gossip moves after that: you {yours} ({gain}), Crake {count.votes_for(:rival)}."
  var on_the_way: List<News> = [before.news], news = copy after.news
  while news.today < polling_day {
    on_the_way.push(news)
    news.pass_night(after.setup.town)
  }

  ([totals] + differences(before.news_at_the_polls(), news, on_the_way)).join("\n")
}

// What the clubs make of whatever reached them between these two moments. A pledge that changes
// nobody's mind is left to the table of who has heard what.
pub fn reactions(before: News, after: News) -> List<Text> { differences(before, after, [before]) }

// In a preview, `before` is a polling day that never comes. So a club is only said to forgive what
// it has caught out at one of the moments that do lead to `after`.
fn differences(before: News, after: News, on_the_way: [News]) -> List<Text> {
  var approvals = List<Text>(), hearers = Chorus(), forgivers = Chorus(), finders = Chorus()
  for club in Club.all {
    for candidate in Candidate.all {
      who = words.name_in_sentence(candidate)
      for cause in after.u_turns_heard_by(club, candidate) {
        if before.u_turns_heard_by(club, candidate).has(cause) { continue }
        hearers.add(club, "hear that {who} went back on {cause.project.name}.")
      }

      for conflict in contradictions_found(before, club, candidate) {
        if not has_caught_any(after, club, candidate, conflict.causes)
            and on_the_way.any(news => has_caught_any(news, club, candidate, conflict.causes)) {
          forgivers.add(club, "forgive {who} over {words.resource(conflict.resource)}.")
        }
      }

      // After a U-turn, a club may believe a pledge again, or be left with a smaller contradiction.
      // Neither is news to it.
      counted = before.counted_by(club, candidate)
      for cause in after.counted_by(club, candidate) {
        if cause.ally == club
            and not counted.has(cause)
            and not has_caught(after, club, candidate, cause) {
          approvals.push(
            "  + The {club.title} hear of {words.pledge(candidate, cause)}, and approve."
          )
        }
      }

      for conflict in contradictions_found(after, club, candidate) {
        if conflict.causes.all(cause => counted.has(cause)) { continue }
        finders.add(club, "find that {who} promised {words.contradiction(conflict)}!")
      }
    }
  }

  hearers.lines("  ~ ") + forgivers.lines("  + ") + approvals + finders.lines("  ! ")
}

fn has_caught_any(news: News, club: Club, candidate: Candidate, causes: [Cause]) -> Bool {
  causes.any(cause => has_caught(news, club, candidate, cause))
}

// Clubs that do the same thing share a line.
type Chorus { clubs_by_deed: Map<Text, List<Text>> }

fn Chorus.new() -> Chorus { Chorus { clubs_by_deed: Map() } }

fn Chorus.add(edit self, club: Club, deed: Str) {
  @clubs_by_deed.get_or_insert(deed, []).push(club.title)
}

fn Chorus.lines(self, label: Str) -> List<Text> {
  @clubs_by_deed.map((deed, clubs) => words.wrapped("The {words.listed(clubs)} {deed}", label))
}
