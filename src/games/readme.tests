// Plays the example in README.md.
import server/scenarios
import ../main { with_game }
import ./helpers { answer, transcript }

const readme: Str = embed "../../README.md"

fn single_spaced(text: Str) -> Text { text.words().list().join(" ") }

// Whether these are the printed words, where each `...` may stand for any others.
fn is_abridged(shown: Str, printed: Str) -> Bool {
  (first, more) = shown.cut_text("...")
  rest = printed.trim().strip_prefix(single_spaced(first)) else return false
  later = more else return rest.is_empty()
  any skipped in 0..=rest.size { is_abridged(later, rest[skipped..]) }
}

test "the example runs as shown" with scenarios {
  options = "--seed 1 --easy"
  expect readme.contains("the first five days of `tmp/main {options}`")
  example = readme.cut_text("```text\n").1 else panic("there's an example")
  parts = example.cut_text("```").0.split_text("\n> ").map(part => "{part}")
  expect parts.size > 1
  with_game(() => {
    expect is_abridged(parts[0], transcript(options, ""))
    var typed = ""
    for part in parts[1..] {
      (line, shown) = part.cut('\n')
      expect is_abridged(shown else "", answer(options, typed, line))
      typed.add(",{line}")
    }
  })
}
