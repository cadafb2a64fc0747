// The endings of whole games: first those with no U-turn, and then what a U-turn does to them.
import server/scenarios
import ../main { with_game }
import ./helpers { vote_and_ending }

test "the ending singles out no pledge when they all got away" with scenarios {
  with_game(() => {
    (vote, ending) = vote_and_ending(
      "--seed 0 --easy",
      """
        map, kiss dancers, kiss historians, kiss gardeners, promise trout, promise railway
        promise museum, promise clover, meet beekeepers gardeners, meet footballers gardeners
        promise ballroom, promise clock
        """,
    )
    expect vote == "You 166, Crake 57"
    expect ending == """
      After the polls close, the gossip goes on.
        You promised 150k of a 100k budget for trout, clover and clock. The Engineers
        are the first to smell a rat, 1 day too late.
      """
  })
}

test "the ending names the pledges that got away in the order they were made" with scenarios {
  with_game(() => {
    (vote, ending) = vote_and_ending(
      "--seed 108 --easy",
      """
        kiss anglers, kiss gardeners, kiss historians, promise pond, promise organ, promise ballroom
        meet gardeners historians, promise railway, promise clover, promise manure, promise trout
        """,
    )
    expect vote == "You 61, Crake 204"
    expect ending == """
      After the polls close, the gossip goes on.
        You promised 200k of a 100k budget for organ, clover, manure and trout, and
        got away with manure and trout. The Anglers are the first to smell a rat, 1
        day too late.
      """
  })
}

test "of two clubs that smell a rat on one day, the ending names the first in the alphabet"
    with scenarios {
  with_game(() => {
    (vote, ending) = vote_and_ending(
      "--seed 11 --easy",
      """
        kiss engineers, kiss footballers, kiss historians, promise railway, promise organ
        promise hives, promise trout, meet choristers gardeners, meet beekeepers choristers
        promise ballroom, promise manure
        """,
    )
    expect vote == "You 121, Crake 96"
    expect ending == """
      After the polls close, the gossip goes on.
        You promised 140k of a 100k budget for organ, trout and manure, and got away
        with trout. The Beekeepers are the first to smell a rat, 3 days too late.
      """
  })
}

test "each candidate's U-turn has its entry after that candidate's others" with scenarios {
  with_game(() => {
    (vote, ending) = vote_and_ending(
      "--seed 1646",
      """
        kiss engineers, kiss footballers, kiss historians, promise ballroom
        meet dancers footballers, promise pond, retract pond historians, promise railway
        promise clover, promise manure, promise lights
        """,
    )
    expect vote == "You 75, Crake 152"
    expect ending == """
      After the polls close, the gossip goes on.
        You promised 130k of a 100k budget for clover, manure and lights. The
        Choristers are the first to smell a rat, 3 days too late.
        You went back on pond. The Anglers hear of it 3 days too late.
        Crake promised 120k of a 100k budget for pageant, trout and band. The
        Beekeepers are the first to smell a rat, 2 days too late.
        Crake went back on clock. The Engineers hear of it 1 day too late.
      """
  })
}

test "a club that has only heard a clash with a retracted pledge doesn't smell the rat"
    with scenarios {
  with_game(() => {
    (vote, ending) = vote_and_ending(
      "--seed 2306",
      """
        kiss historians, kiss footballers, kiss gardeners, promise clover, promise pageant
        promise orchard, retract orchard gardeners, promise ballroom, promise trout
        meet choristers dancers, promise hives
        """,
    )
    expect vote == "You 67, Crake 166"
    expect ending == """
      After the polls close, the gossip goes on.
        Crake promised Goose Green for pond and pitch. The Footballers are the first
        to smell a rat, 1 day too late.
      """
  })
}

test "the delay runs until a club has heard enough of the listed pledges" with scenarios {
  with_game(() => {
    (vote, ending) = vote_and_ending(
      "--seed 3205 --easy",
      """
        kiss dancers, kiss gardeners, kiss historians, promise pond, promise trout, promise museum
        promise clock, promise lights, retract clock footballers, promise manure, promise hall
        """,
    )
    expect vote == "You 85, Crake 174"
    expect ending == """
      After the polls close, the gossip goes on.
        You promised 140k of a 100k budget for trout, lights and manure. The Anglers
        are the first to smell a rat, 2 days too late.
        Crake promised 130k of a 100k budget for organ and band. The Anglers are the
        first to smell a rat, 1 day too late.
        Crake promised Mill Field for railway and ballroom. The Dancers are the first
        to smell a rat, 1 day too late.
        Crake promised Goose Green for orchard and pitch. The Anglers are the first
        to smell a rat, 1 day too late.
      """
  })
}

test "a retracted pledge doesn't help a club to find the one that got away" with scenarios {
  with_game(() => {
    (vote, ending) = vote_and_ending(
      "--seed 2762 --easy",
      """
        kiss footballers, kiss choristers, kiss dancers, promise hives, promise railway
        promise clover, promise manure, promise trout, meet engineers footballers, promise clock
        retract trout beekeepers
        """,
    )
    expect vote == "You 71, Crake 168"
    expect ending == """
      After the polls close, the gossip goes on.
        You promised 140k of a 100k budget for clover, manure and clock, and got away
        with clock. The Engineers are the first to smell a rat, 1 day too late.
        You went back on trout. The Anglers hear of it 1 day too late.
        Crake promised Mill Field for orchard and ballroom. The Engineers are the
        first to smell a rat, 1 day too late.
      """
  })
}

test "the ending tells of a contradiction that only came out along with a retracted pledge"
    with scenarios {
  with_game(() => {
    (vote, ending) = vote_and_ending(
      "--seed 1587 --easy",
      """
        kiss dancers, kiss beekeepers, kiss historians, promise band, promise railway, promise hall
        promise clock, meet historians anglers, promise orchard, retract hall engineers
        promise hives
        """,
    )
    expect vote == "You 131, Crake 100"
    expect ending == """
      After the polls close, the gossip goes on.
        You promised Goose Green for orchard and hives, but only the clash with hall
        came out. The Beekeepers are the first to learn the truth, 2 days too late.
      """
  })
}

test "an overdrawn budget that no club has heard in full comes before the U-turn's entry"
    with scenarios {
  with_game(() => {
    (vote, ending) = vote_and_ending(
      "--seed 1185 --easy",
      """
        kiss beekeepers, kiss gardeners, kiss historians, promise pond, promise museum
        promise pageant, promise lights, promise trout, meet engineers footballers
        retract pageant anglers, promise clock
        """,
    )
    expect vote == "You 110, Crake 119"
    expect ending == """
      After the polls close, the gossip goes on.
        You promised 140k of a 100k budget for lights, trout and clock, but only the
        clash with pageant came out. The Engineers are the first to learn the truth,
        3 days too late.
        You went back on pageant. The Historians hear of it 1 day too late.
      """
  })
}

test "there's no entry if nothing got away and a club has heard enough to overdraw the budget"
    with scenarios {
  with_game(() => {
    (vote, ending) = vote_and_ending(
      "--seed 1407 --easy",
      """
        kiss gardeners, kiss historians, kiss footballers, promise clock, promise railway
        promise organ, retract clock historians, promise hall, promise orchard, promise clover
        promise manure
        """,
    )
    expect vote == "You 75, Crake 156"
    expect ending == "Every contradiction came out before the vote."
  })
}
