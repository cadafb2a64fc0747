// Crake's own moves in whole games.
import server/scenarios
import ../main { with_game }
import ./helpers { day_of, transcript, vote_and_ending }

test "Crake's U-turn is heard and forgiven, and hides a contradiction of his" with scenarios {
  with_game(() => {
    options = "--seed 1103"
    moves = """
      kiss gardeners, kiss footballers, kiss anglers, promise manure, promise clover
      retract clover beekeepers, promise clock, promise railway, promise orchard
      meet anglers footballers, promise lights
      """
    expect day_of(transcript(options, moves), "Day 11 of 11").contains(
      "Crake tells the Beekeepers that he's gone back on organ. "
        + "~ The Beekeepers hear that Crake went back on organ. "
        + "+ The Beekeepers forgive Crake over the budget."
    )
    (vote, ending) = vote_and_ending(options, moves)
    expect vote == "You 97, Crake 134"
    expect ending == """
      After the polls close, the gossip goes on.
        Crake promised 140k of a 100k budget for pageant, trout and band, but only
        the clash with organ came out. The Gardeners are the first to learn the
        truth, 1 day too late.
        Crake went back on organ. The Choristers hear of it 1 day too late.
      """
  })
}

test "Crake makes the only pledge that gossip won't expose, though he loses by it" with scenarios {
  with_game(() => {
    options = "--seed 5096"
    moves = """
      kiss footballers, kiss anglers, kiss gardeners, promise hives, promise band, promise manure
      promise lights, promise pond, retract lights footballers, promise pageant
      meet anglers choristers
      """
    expect day_of(transcript(options, moves), "Day 11 of 11")
      .contains("Crake promises the Choristers an organ that stays in tune, for 50k.")
    (vote, ending) = vote_and_ending(options, moves)
    expect vote == "You 123, Crake 120"
    expect ending == "Every contradiction came out before the vote."
  })
}
