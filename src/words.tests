import ./causes { conflicts_among }
import ./samples { cause }

expect listed([]) == "" and listed(["a"]) == "a" and listed(["a", "b", "c"]) == "a, b and c"
expect signed(2) == "+2" and signed(0) == "0" and signed(-2) == "-2"
expect wrapped("{"a".repeat(70)} bbbbbb c", "-> ") == "-> {"a".repeat(70)}\n   bbbbbb c"

test "a contradiction names the resource and every pledge" {
  conflicts = conflicts_among([
    cause(:trout, :money(50)),
    cause(:pond, :land(:mill)),
    cause(:band, :money(60)),
    cause(:hall, :land(:mill)),
  ])
  expect conflicts.map(conflict => contradiction(conflict))
    == ["110k of a 100k budget for trout and band", "Mill Field for pond and hall"]
}
