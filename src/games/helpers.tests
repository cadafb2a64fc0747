// Plays through the real main, inside `main.with_game`. Commas or line breaks separate the lines
// that the player types, and Crake picks his own moves.
import server/scenarios { run_command }
import ../manual

fn output(options: Str, lines: Str) -> Text {
  run_command(options, input: "{lines.replace(",", "\n")}\n").stdout
}

// All that's printed, with single spaces for all its spacing.
pub fn transcript(options: Str, lines: Str) -> Text {
  output(options, lines).trim_end().trim_suffix(manual.farewell).words().list().join(" ")
}

// What a transcript has under this day's heading.
pub fn day_of(printed: Str, heading: Str) -> Text {
  rest = printed.cut_text("=== {heading} === ").1 else panic("the game gets that far")
  rest.cut_text(" ===").0
}

// What the line adds to the transcript of the earlier ones.
pub fn answer(options: Str, earlier: Str, line: Str) -> Text {
  before = transcript(options, earlier)
  after = transcript(options, "{earlier},{line}")
  after.strip_prefix(before).map(rest => "{rest.trim()}") else panic("a game repeats itself")
}

// The lines have to reach polling day. The ending keeps its line breaks.
pub fn vote_and_ending(options: Str, lines: Str) -> (Text, Text) {
  printed = output(options, lines)
  [.., declaration, ending] = printed.trim_end().split_text("\n\n").list() else panic("no count")
  (declaration.cut_text(", of ").0, ending)
}
