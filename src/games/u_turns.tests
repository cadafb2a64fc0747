// The player's U-turn in whole games: when it's refused, what it does, and how fast it spreads.
import server/scenarios
import ../main { with_game }
import ./helpers { answer, day_of, transcript, vote_and_ending }

const caught_over_clover = """
  kiss footballers, kiss dancers, kiss beekeepers, promise lights, promise pond, promise manure
  promise clover
  """

const caught_over_museum = """
  kiss historians, kiss footballers, kiss anglers, promise museum, promise organ, promise hall
  promise pageant
  """

// The lines of an ending that come before Crake's entries.
fn players_entries(ending: Str) -> List<Text> {
  ending.cut_text("\n  Crake ").0.lines()[1..].map(line => "{line.trim()}")
}

test "a U-turn that's refused or only tried changes nothing" with scenarios {
  (line, expected) = each(
    ("retract trout anglers", "You can only go back on a pledge that you made."),
    ("retract hives beekeepers", "You can only go back on a pledge that you made."),
    ("retract clover dancers", "That club hasn't heard that pledge."),
    ("retract clover", "Retract what? Type your pledge and a club, as in: retract pond anglers"),
    (
      "try retract clover footballers",
      "If only gossip moves after that: you 88 (+32), Crake 145. ~ The Anglers, Choristers, "
        + "Dancers, Footballers, Gardeners and Historians hear that you went back on clover. "
        + "+ The Anglers and Footballers forgive you over the budget.",
    ),
  )
  with_game(() => {
    options = "--seed 97 --easy"
    expect answer(options, caught_over_clover, line) == expected
    poll = answer(options, "{caught_over_clover},{line}", "poll")
    expect poll == answer(options, caught_over_clover, "poll")
    expect poll.contains("You 56 votes forecast 130k of 100k pledged 2 meetings left")
  })
}

test "a U-turn is refused with no meeting left, and makes no difference to the result"
    with scenarios {
  with_game(() => {
    options = "--seed 0 --easy"
    moves = """
      kiss dancers, kiss historians, kiss gardeners, promise trout, promise railway, promise museum
      promise clover, meet beekeepers gardeners, meet footballers gardeners
      """
    expect answer(options, moves, "retract trout anglers")
      == "You've called all 2 of your meetings."
    result =
      vote_and_ending(options, "{moves}, retract trout anglers, promise ballroom, promise clock")
    expect result.0 == "You 166, Crake 57"
    expect result == vote_and_ending(options, "{moves}, promise ballroom, promise clock")
  })
}

test "the club that's told of a U-turn forgives, while another still finds me out" with scenarios {
  with_game(() => {
    options = "--seed 97 --easy"
    told = answer(options, caught_over_clover, "retract clover footballers")
    expect told.starts_with(
      "You tell the Footballers that you've gone back on clover. "
        + "~ The Footballers hear that you went back on clover. "
        + "+ The Footballers forgive you over the budget. === Day 9 of 11 ==="
    )
    expect told.contains(
      "! The Anglers find that you promised 130k of a 100k budget for lights, manure and clover! "
        + "Crake promises the Engineers a miniature railway"
    )
    expect told.contains("You 81 votes forecast 80k of 100k pledged 1 meeting left")
    expect told.contains(
      "You clover 50k ! ! 12 11 10 - 10 12 You clover U-turn 12 . 12 11 . * 10 12"
    )
    expect told.contains("You lights 50k ! ! * * 10 * * *")

    moves = "{caught_over_clover}, retract clover footballers"
    expect answer(options, moves, "retract manure gardeners")
      == "You've already made your one U-turn."
    expect answer(options, moves, "promise clover") == "That cause has been taken up already."
  })
}

test "a U-turn that leaves too much pledged is only heard, and not forgiven" with scenarios {
  with_game(() => {
    moves = """
      kiss dancers, kiss engineers, kiss footballers, promise ballroom, promise clock
      promise pageant, promise hives, promise manure, promise clover
      """
    expect answer("--seed 111 --easy", moves, "retract clock beekeepers").starts_with(
      "You tell the Beekeepers that you've gone back on clock. "
        + "~ The Beekeepers hear that you went back on clock. === Day 11 of 11 ==="
    )
    (vote, ending) =
      vote_and_ending("--seed 111 --easy", "{moves}, retract clock beekeepers, promise museum")
    expect vote == "You 81, Crake 156"
    expect ending == """
      After the polls close, the gossip goes on.
        You went back on clock. The Engineers hear of it 3 days too late.
      """
  })
}

test "a U-turn spreads by gossip and at Crake's meeting, and the count gives it as a reason"
    with scenarios {
  with_game(() => {
    told = answer(
      "--seed 97 --easy",
      "{caught_over_clover}, retract clover footballers",
      "promise hives, promise ballroom, promise pitch",
    )
    expect told.contains("=== Day 10 of 11 === ~ The Gardeners hear that you went back on clover.")
    expect told.contains(
      "Crake brings the Anglers and the Dancers together. They talk about Crake's pageant, "
        + "your U-turn on clover, your hives and your ballroom. "
        + "~ The Anglers hear that you went back on clover."
    )
    expect told.contains(
      "Beekeepers: you 16, Crake 8 (you lead by 3 points) You +2 kissed Bertie "
        + "+5 promised a garden city of hives -2 went back on clover on every verge Crake"
    )
    expect told.contains("(Crake leads by 9 points) You 0 went back on clover on every verge")
    expect told.contains(
      "Footballers: you 20, Crake 2 (you lead by 8 points) You +2 kissed Flora +5 promised floodlights"
    )
    expect told.contains("You 74, Crake 159, of 233 voters.")
    expect told.contains(
      "the gossip goes on. You promised Goose Green for hives and pitch. The Dancers are the first "
        + "to smell a rat, 2 days too late. Crake promised"
    )
  })
}

test "a club that a U-turn doesn't reach still catches the pledge out" with scenarios {
  with_game(() => {
    moves = """
      kiss engineers, kiss historians, kiss choristers, promise pitch, promise organ, promise museum
      promise clover, promise orchard, promise hall, retract pitch gardeners, promise band
      """
    polling_day = transcript("--seed 13 --easy", moves).cut_text("=== Polling day ===").1 else ""
    expect polling_day.contains(
      "Choristers find that you promised Goose Green for pitch and orchard!"
    )
    (vote, ending) = vote_and_ending("--seed 13 --easy", moves)
    expect vote == "You 95, Crake 154"
    expect ending == """
      After the polls close, the gossip goes on.
        You promised 130k of a 100k budget for organ, clover and band. The Choristers
        are the first to smell a rat, 2 days too late.
        You went back on pitch. The Footballers hear of it 1 day too late.
        Crake promised 160k of a 100k budget for lights, pageant and trout. The
        Anglers are the first to smell a rat, 1 day too late.
      """
  })
}

test "the club that wanted the cause takes off its points if it hears on polling day"
    with scenarios {
  with_game(() => {
    options = "--seed 18 --easy"
    moves = """
      kiss gardeners, kiss anglers, kiss footballers, promise band, promise clock, promise orchard
      promise ballroom, promise pageant, retract band historians, promise pond, promise railway
      """
    polling_day = day_of(transcript(options, moves), "Polling day")
    expect polling_day.starts_with("~ The Anglers and Dancers hear that you went back on band.")
    expect polling_day.contains("-2 went back on a live band every Saturday Crake +2 kissed Dot")
    (vote, ending) = vote_and_ending(options, moves)
    expect vote == "You 47, Crake 166"
    expect players_entries(ending) == []
  })
}

test "a U-turn crosses a line marked 2 overnight, and is forgiven by polling day" with scenarios {
  with_game(() => {
    options = "--seed 20 --easy"
    moves = """
      {caught_over_museum}, retract museum engineers, promise trout, promise clover, promise manure
      """
    printed = transcript(options, moves)
    expect day_of(printed, "Day 9 of 11")
      .starts_with("~ The Historians hear that you went back on museum.")
    expect day_of(printed, "Day 9 of 11").contains("You museum U-turn . 11 12 10 * . 11 * You")
    expect day_of(printed, "Day 11 of 11").starts_with(
      "~ The Beekeepers and Gardeners hear that you went back on museum. "
        + "+ The Beekeepers forgive you over Goose Green."
    )
    expect day_of(printed, "Polling day").starts_with(
      "~ The Choristers hear that you went back on museum. "
        + "+ The Choristers forgive you over Goose Green."
    )
    expect vote_and_ending(options, moves).0 == "You 126, Crake 163"
  })
}

test "a U-turn on the last day can reach another club in time" with scenarios {
  with_game(() => {
    options = "--seed 1 --easy"
    moves = """
      kiss dancers, kiss historians, kiss footballers, promise clock, promise trout, promise museum
      promise pageant, promise ballroom, promise pitch, promise hall, retract pageant anglers
      """
    expect day_of(transcript(options, moves), "Polling day").starts_with(
      "~ The Engineers hear that you went back on pageant. "
        + "+ The Engineers forgive you over the budget."
    )
    (vote, ending) = vote_and_ending(options, moves)
    expect vote == "You 60, Crake 195"
    expect players_entries(ending)
      == ["You went back on pageant. The Historians hear of it 3 days too late."]
  })
}

test "try goes by the speed of a U-turn" with scenarios {
  with_game(() => {
    expect answer("--seed 20 --easy", caught_over_museum, "try retract museum engineers")
      == "If only gossip moves after that: you 129 (+32), Crake 160. ~ The Beekeepers, Choristers, "
        + "Dancers, Engineers, Gardeners and Historians hear that you went back on museum. "
        + "+ The Beekeepers, Choristers and Engineers forgive you over Goose Green."
  })
}

test "the news, the forecast and the ending go by the speed of a U-turn" with scenarios {
  with_game(() => {
    options = "--seed 4 --easy"
    moves = """
      kiss beekeepers, kiss footballers, kiss gardeners, promise orchard, promise pitch
      promise clock, promise lights, promise band, promise clover
      """
    told = answer(options, moves, "retract pitch anglers")
    expect told.contains("You pitch U-turn * 12 * . 12 . 12 . You")
    expect told.contains("You 80 votes forecast")
    (vote, ending) = vote_and_ending(options, "{moves}, retract pitch anglers, promise hall")
    expect vote == "You 84, Crake 165"
    expect players_entries(ending)
      == ["You went back on pitch. The Footballers hear of it 3 days too late."]
  })
}

test "the map's key says that a U-turn waits for its pledge, as this one does" with scenarios {
  with_game(() => {
    options = "--seed 1683 --easy"
    moves = """
      kiss engineers, kiss dancers, kiss historians, promise hives, promise pageant, promise manure
      promise pond, promise organ, retract organ gardeners
      """
    expect day_of(transcript(options, moves), "Day 10 of 11")
      .contains("You organ U-turn . . . . . 12 * 11 ")
    expect answer(options, moves, "map").contains(
      "cross it. A U-turn takes one night less, but never arrives before its pledge. Your move:"
    )
  })
}
