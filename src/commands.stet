// Reads a line that the player typed.
import ./campaign { Move }
import ./causes { Project }
import ./town { Club }

pub type Page = map | causes | news | poll | rules | help
pub type Command = play(Move) | preview(Move) | show(Page) | quit

pub table Mistake | advice: Str {
  unknown_command | "That isn't a command. Type help to list them."
  which_baby      | "Whose baby? Type kiss and the name of one baby or its club."
  which_cause     | "Promise what? Type promise and one word from the list of causes."
  which_clubs     | "Which clubs? Type meet and two clubs, as in: meet anglers dancers"
  which_pledge    | "Retract what? Type your pledge and a club, as in: retract pond anglers"
  which_move      | "Try what? Put try before a move, as in: try promise pond"
}

const filler_words: List<Text> = ["the", "and", "with"]

// Returns none for a blank line. Capitals don't matter, and a name can be cut short.
pub fn parse(line: Str) -> Command? {
  words = line.words().map(word => word.lower_ascii()).filter(word => not filler_words.has(word))
  match words {
    [] if line.is_blank() => none
    ["quit"] => :quit
    [word] if Page.from_name(word) is some(page) => :show(page)
    ["try"] => fail Mistake.which_move
    ["try", ..] => :preview(parse_move(words[1..]))
    else => :play(parse_move(words))
  }
}

fn parse_move(words: [Text]) -> Move {
  match words {
    ["kiss", name] => :kiss(baby_named(name) else fail Mistake.which_baby)
    ["kiss", ..] => fail Mistake.which_baby
    ["promise", name] => :promise(project_named(name) else fail Mistake.which_cause)
    ["promise", ..] => fail Mistake.which_cause
    ["meet", first, second] => :meet(
      club_named(first) else fail Mistake.which_clubs,
      club_named(second) else fail Mistake.which_clubs,
    )
    ["meet", ..] => fail Mistake.which_clubs
    ["retract", project, club] => :retract(
      project_named(project) else fail Mistake.which_pledge,
      club_named(club) else fail Mistake.which_pledge,
    )
    ["retract", ..] => fail Mistake.which_pledge
    else => fail Mistake.unknown_command
  }
}

fn club_named(start: Str) -> Club? { only(Club.all.filter(club => club.name.starts_with(start))) }

fn baby_named(start: Str) -> Club? {
  only(Club.all.filter(club => club.baby.lower_ascii().starts_with(start))) else club_named(start)
}

fn project_named(start: Str) -> Project? {
  only(Project.all.filter(project => project.name.starts_with(start)))
}

fn only<T: Copy>(matches: [T]) -> T? {
  if matches is [found] { found } else { none }
}
