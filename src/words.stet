// How the game's things are put into words.
import unicode/wrapping
import ./causes { Cause, Conflict, Cost, Resource, budget }
import ./news { Candidate }

const screen_width = 79

pub fn name(candidate: Candidate) -> Str {
  if candidate == :player { "You" } else { "Crake" }
}

pub fn name_in_sentence(candidate: Candidate) -> Str {
  if candidate == :player { "you" } else { "Crake" }
}

fn possessive(candidate: Candidate) -> Str {
  if candidate == :player { "your" } else { "Crake's" }
}

// As in "your pond".
pub fn pledge(candidate: Candidate, cause: Cause) -> Text {
  "{possessive(candidate)} {cause.project.name}"
}

// As in "your U-turn on pond".
pub fn u_turn(candidate: Candidate, cause: Cause) -> Text {
  "{possessive(candidate)} U-turn on {cause.project.name}"
}

pub fn resource(needed: Resource) -> Str {
  match needed {
    :treasury => "the budget"
    :plot(plot) => plot.title
  }
}

pub fn short_cost(cost: Cost) -> Text {
  match cost {
    :money(price) => "{price}k"
    :land(plot) => plot.name
  }
}

pub fn signed(points: Int) -> Text {
  if points > 0 { "+{points}" } else { "{points}" }
}

// As in "a, b and c".
pub fn listed(items: [Text]) -> Text {
  if items.size < 2 { return items.join("") }
  "{items[..items.size - 1].join(", ")} and {items[items.size - 1]}"
}

pub fn cause_names(causes: [Cause]) -> Text { listed(causes.map(cause => "{cause.project.name}")) }

// Follows the word "promised".
pub fn contradiction(conflict: Conflict) -> Text {
  names = cause_names(conflict.causes)
  match conflict.resource {
    :treasury => "{conflict.causes.sum(cause => cause.price())}k of a {budget}k budget for {names}"
    :plot(plot) => "{plot.title} for {names}"
  }
}

// Fills lines that fit the screen with the text's words, and lines them up after the label.
pub fn wrapped(text: Str, label: Str = "") -> Text {
  one_line = text.replace("\n", " ")
  lines = wrapping.at_spaces(one_line, F64(screen_width - label.size), word => F64(word.size))
  "{label}{lines.join("\n" + " ".repeat(label.size))}"
}
