// What the map and `try` tell the player, at no cost in turns.
import server/scenarios
import ../main { with_game }
import ./helpers { answer }

test "the map gives each club's votes, and the nights on each line" with scenarios {
  with_game(() => {
    shown = answer("--seed 0 --easy", "", "map")
    expect shown.contains("Anglers (21) -----3- Dancers (30)")
    expect shown.ends_with(". Your move: kiss BABY, or help.")
  })
}

test "a kiss can be tried, but not a page or a move that would be refused" with scenarios {
  with_game(() => {
    expect answer("--seed 1 --easy", "", "try kiss dancers, try map, try promise pond")
      == "If only gossip moves after that: you 127 (+3), Crake 128. "
        + "That isn't a command. Type help to list them. "
        + "Not while there's a baby left to kiss."
  })
}

test "trying a meeting says which clubs will find what by polling day" with scenarios {
  with_game(() => {
    moves = """
      kiss dancers, kiss beekeepers, kiss historians, promise band, promise railway, promise hall
      promise clock
      """
    expect answer("--seed 1587 --easy", moves, "try meet anglers historians")
      == "If only gossip moves after that: you 147 (+25), Crake 84. "
        + "! The Anglers and Footballers find that Crake promised 110k of a 100k budget for "
        + "lights and pageant! "
        + "! The Beekeepers and Engineers find that Crake promised 140k of a 100k budget for "
        + "lights, organ and pageant!"
  })
}
