// Tells what happens during the campaign.
import ./campaign { Campaign, Move }
import ./news { Candidate, News }
import ./opinion { opinion_of }
import ./town { Club }
import ./words

table reaction(baby: Club) -> Str {
  :anglers     => "who takes the bait"
  :beekeepers  => "who is sticky"
  :choristers  => "who hits a top C"
  :dancers     => "who kicks in perfect time"
  :engineers   => "who springs a leak"
  :footballers => "who rolls about clutching a shin"
  :gardeners   => "who tastes of compost"
  :historians  => "who has seen it all before"
}

// Describes a move, given the campaign just before it and just after.
pub fn move_made(candidate: Candidate, move: Move, before: Campaign, after: Campaign) -> Text {
  var lines =
    [words.wrapped(headline(candidate, move, before))] + reactions(before.news, after.news)
  if before.has_babies_left() and not after.has_babies_left() {
    lines.push("That was the last baby in town. From now on it will have to be promises.")
  }

  lines.join("\n")
}

fn headline(candidate: Candidate, move: Move, before: Campaign) -> Text {
  (kisses, promises, brings) = match candidate {
    :player => ("You kiss", "You promise", "You bring")
    :rival => ("Crake kisses", "Crake promises", "Crake brings")
  }

  match move {
    :kiss(club) => "{kisses} {club.baby}, {reaction(club)}. The {club.title} melt."
    :promise(project) => {
      cost = match before.setup.cause(project).cost {
        :money(price) => "for {price}k"
        :land(plot) => "on {plot.title}"
      }

      "{promises} the {project.club.title} {project.wording}, {cost}."
    }
    :meet(first, second) => {
      swapped = before.news.pledges
        .filter(pledge => pledge.is_known_to(first) != pledge.is_known_to(second))
        .map(pledge => words.pledge(pledge.candidate, pledge.cause))
      talk = if swapped.is_empty() { "the weather" } else { words.listed(swapped) }
      "{brings} the {first.title} and the {second.title} together. They talk about {talk}."
    }
  }
}

// Says how a move of the player's would change polling day, given the campaign without it and with.
pub fn preview(before: Campaign, after: Campaign) -> Text {
  count = after.forecast()
  yours = count.votes_for(:player)
  gain = words.signed(yours - before.forecast().votes_for(:player))
  totals = "If only gossip moves after that: you {yours} ({gain}), Crake {count.votes_for(:rival)}."
  ([totals] + reactions(before.news_at_the_polls(), after.news_at_the_polls())).join("\n")
}

// What the clubs make of whatever reached them between these two moments. News that changes
// nobody's mind is left to the table of who has heard what.
pub fn reactions(before: News, after: News) -> List<Text> {
  var lines = List<Text>(), finders = Map<Text, List<Text>>()
  for club in Club.all {
    for candidate in Candidate.all {
      was = opinion_of(candidate, club, before, [])
      now = opinion_of(candidate, club, after, [])
      for cause in now.believed {
        if cause.ally == club and not was.believed.has(cause) {
          lines.push("  + The {club.title} hear of {words.pledge(candidate, cause)}, and approve.")
        }
      }

      for conflict in now.contradictions {
        if was.contradictions.has(conflict) { continue }
        finding = "{words.name_in_sentence(candidate)} promised {words.contradiction(conflict)}"
        finders.get_or_insert(finding, []).push(club.title)
      }
    }
  }

  for finding, clubs in finders {
    lines.push(words.wrapped("The {words.listed(clubs)} find that {finding}!", "  ! "))
  }

  lines
}
