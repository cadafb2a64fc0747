// Tells what happens during the campaign.
import ./campaign { Campaign, Move, polling_day }
import ./causes { Cause, Conflict }
import ./news { Candidate, News }
import ./opinion { contradictions_found, has_caught, has_caught_any }
import ./town { Club }
import ./words

table antics(baby: Club) -> Str {
  :anglers     => "who takes the bait"
  :beekeepers  => "who is sticky"
  :choristers  => "who hits a top C"
  :dancers     => "who kicks in perfect time"
  :engineers   => "who springs a leak"
  :footballers => "who rolls about clutching a shin"
  :gardeners   => "who tastes of compost"
  :historians  => "who has seen it all before"
}

// Describes a move, given the campaign just before it and just after.
pub fn move_made(candidate: Candidate, move: Move, before: Campaign, after: Campaign) -> Text {
  var lines =
    [words.wrapped(headline(candidate, move, before))] + reactions(before.news, after.news)
  if before.has_babies_left() and not after.has_babies_left() {
    lines.push("That was the last baby in town. From now on it will have to be promises.")
  }

  lines.join("\n")
}

fn headline(candidate: Candidate, move: Move, before: Campaign) -> Text {
  (kisses, promises, brings) = match candidate {
    :player => ("You kiss", "You promise", "You bring")
    :rival => ("Crake kisses", "Crake promises", "Crake brings")
  }

  match move {
    :kiss(club) => "{kisses} {club.baby}, {antics(club)}. The {club.title} melt."
    :promise(project) => {
      cost = match before.setup.cause(project).cost {
        :money(price) => "for {price}k"
        :land(plot) => "on {plot.title}"
      }

      "{promises} the {project.club.title} {project.wording}, {cost}."
    }
    :meet(first, second) => {
      swapped = news_to_swap(before.news, first, second)
      talk = if swapped.is_empty() { "the weather" } else { words.listed(swapped) }
      "{brings} the {first.title} and the {second.title} together. They talk about {talk}."
    }
    :retract(project, club) => match candidate {
      :player => "You tell the {club.title} that you've gone back on {project.name}."
      :rival => "Crake tells the {club.title} that he's gone back on {project.name}."
    }
  }
}

// What just one of the two clubs has heard.
fn news_to_swap(news: News, first: Club, second: Club) -> List<Text> {
  var topics = List<Text>()
  for pledge in news.pledges {
    if pledge.is_known_to(first) != pledge.is_known_to(second) {
      topics.push(words.pledge(pledge.candidate, pledge.cause))
    }

    if pledge.u_turn.is_known_to(first) != pledge.u_turn.is_known_to(second) {
      topics.push(words.u_turn(pledge.candidate, pledge.cause))
    }
  }

  topics
}

// Says how a move of the player's would change polling day, given the campaign without it and with.
pub fn preview(before: Campaign, after: Campaign) -> Text {
  count = after.forecast()
  yours = count.votes_for(:player)
  gain = words.signed(yours - before.forecast().votes_for(:player))
  totals = "If only gossip moves after that: you {yours} ({gain}), Crake {count.votes_for(:rival)}."
  moments = moments_up_to_the_polls(before, after)
  var changes = differences(before.news_at_the_polls(), moments[moments.size - 1])
  changes.retain(reaction => can_happen(reaction, moments))
  ([totals] + describe(changes)).join("\n")
}

// The news before a move, just after it, and on each morning up to and including polling day, if
// only gossip moves.
fn moments_up_to_the_polls(before: Campaign, after: Campaign) -> List<News> {
  var moments: List<News> = [before.news], news = copy after.news
  while news.today < polling_day {
    moments.push(news)
    news.pass_night(after.setup.town)
  }

  moments.push(news)
  moments
}

// A preview compares with a polling day that never comes. So a club is only said to forgive what it
// has caught out at one of the moments that do come.
fn can_happen(reaction: Reaction, moments: [News]) -> Bool {
  :forgives(conflict) = reaction.deed else return true
  moments.any(news => has_caught_any(news, reaction.club, reaction.candidate, conflict.causes))
}

// What the clubs make of whatever reached them between these two moments. A pledge that changes
// nobody's mind is left to the table of who has heard what.
pub fn reactions(before: News, after: News) -> List<Text> { describe(differences(before, after)) }

type Deed = hears_u_turn(Cause) | forgives(Conflict) | approves(Cause) | finds(Conflict)

// What one club does about one candidate.
data Reaction { club: Club, candidate: Candidate, deed: Deed }

// These are in the order that they're told.
fn differences(before: News, after: News) -> List<Reaction> {
  around_town((club, candidate) => u_turns_heard(before, after, club, candidate))
    + around_town((club, candidate) => pardons(before, after, club, candidate))
    + around_town((club, candidate) => approvals(before, after, club, candidate))
    + around_town((club, candidate) => discoveries(before, after, club, candidate))
}

fn around_town(deeds: fn(Club, Candidate) -> List<Deed>) -> List<Reaction> {
  var found = List<Reaction>()
  for club in Club.all {
    for candidate in Candidate.all {
      for deed in take deeds(club, candidate) { found.push(Reaction { club, candidate, deed }) }
    }
  }

  found
}

fn u_turns_heard(before: News, after: News, club: Club, candidate: Candidate) -> List<Deed> {
  after.u_turns_heard_by(club, candidate)
    .filter(cause => not before.u_turns_heard_by(club, candidate).has(cause))
    .map(cause => Deed.hears_u_turn(cause))
}

fn pardons(before: News, after: News, club: Club, candidate: Candidate) -> List<Deed> {
  contradictions_found(before, club, candidate)
    .filter(conflict => not has_caught_any(after, club, candidate, conflict.causes))
    .map(conflict => Deed.forgives(conflict))
}

// A pledge that the club believes again after a U-turn isn't news to it.
fn approvals(before: News, after: News, club: Club, candidate: Candidate) -> List<Deed> {
  after.counted_by(club, candidate)
    .filter(cause => {
      cause.ally == club
        and not before.counted_by(club, candidate).has(cause)
        and not has_caught(after, club, candidate, cause)
    })
    .map(cause => Deed.approves(cause))
}

// A contradiction that a U-turn has only made smaller isn't news to the club.
fn discoveries(before: News, after: News, club: Club, candidate: Candidate) -> List<Deed> {
  contradictions_found(after, club, candidate)
    .filter(conflict => {
      counted = before.counted_by(club, candidate)
      not conflict.causes.all(cause => counted.has(cause))
    })
    .map(conflict => Deed.finds(conflict))
}

// Clubs that do the same thing share a line.
fn describe(changes: [Reaction]) -> List<Text> {
  var clubs_by_wording = Map<(Char, Text), List<Text>>()
  for reaction in changes {
    clubs_by_wording.get_or_insert(wording(reaction), []).push(reaction.club.title)
  }

  clubs_by_wording.map(((mark, deed), clubs) => {
    words.wrapped("The {words.listed(clubs)} {deed}", "  {mark} ")
  })
}

// The mark that begins the line, and the words that follow the clubs' names.
fn wording(reaction: Reaction) -> (Char, Text) {
  who = words.name_in_sentence(reaction.candidate)
  match reaction.deed {
    :hears_u_turn(cause) => ('~', "hear that {who} went back on {cause.project.name}.")
    :forgives(conflict) => ('+', "forgive {who} over {words.resource(conflict.resource)}.")
    :approves(cause) => ('+', "hear of {words.pledge(reaction.candidate, cause)}, and approve.")
    :finds(conflict) => ('!', "find that {who} promised {words.contradiction(conflict)}!")
  }
}
