// These tests run the real main on a simulated machine.
import server/scenarios { becomes_true, run_command, start_command }

fn with_game(scene: fn()) { scenarios.run(main, autostart: false, scene) }

test "a seed picks the town" with scenarios {
  with_game(() => {
    expect run_command("--easy --seed 1") == run_command("--easy --seed 1")
    expect run_command("--easy --seed 1") != run_command("--easy --seed 2")
  })
}

test "a town that's picked at random can be played again by its number" with scenarios {
  with_game(() => {
    first = run_command("--easy")
    title = first.stdout.lines()[0]
    seed = title.trim_prefix("PROMISES AFTER THE BABIES (town ").trim_suffix(")")
    expect run_command("--easy --seed {seed}") == first
  })
}

test "a seed has to be a whole number that isn't negative" with scenarios {
  with_game(() => {
    expect run_command("--seed={each("x", "-1", "1.5")}").exit_code == 2
  })
}

test "each line is answered as it arrives" with scenarios {
  with_game(() => {
    game = start_command("--easy --seed 1")
    expect becomes_true(1s, () => game.stdout().ends_with("Your move: kiss BABY, or help.\n"))
    game.type_text("kiss hattie\r\n")
    expect becomes_true(1s, () => game.stdout().contains("=== Day 2 of 11 ==="))
    game.type_text("quit\n")
    expect game.wait_for_exit(1s) == 0
  })
}

test "bytes that aren't text are a mistake, and the end of the input is a withdrawal"
    with scenarios {
  with_game(() => {
    result = run_command("--easy --seed 1", input: [0xff, '\n'])
    expect result.exit_code == 0 and result.stderr == ""
    expect result.stdout.ends_with("Type help to list them.\n\n{manual.farewell}\n")
  })
}

// Plays a whole game, typing the moves that the commas separate. Returns the vote and the ending.
fn finish(options: Str, moves: Str) -> (Text, Text) {
  printed = run_command(options, input: "{moves.replace(",", "\n")}\n").stdout
  [.., declaration, ending] = printed.trim_end().split_text("\n\n").list() else panic("no count")
  (declaration.cut_text(", of ").0, ending)
}

test "of two clubs that smell a rat on one day, the ending names the first in the alphabet"
    with scenarios {
  with_game(() => {
    (vote, ending) = finish(
      "--seed 11 --easy",
      """
        kiss engineers, kiss footballers, kiss historians, promise railway, promise organ
        promise hives, promise trout, meet choristers gardeners, meet beekeepers choristers
        promise ballroom, promise manure
        """,
    )
    expect vote == "You 121, Crake 96"
    expect ending == """
      After the polls close, the gossip goes on.
        You promised 140k of a 100k budget for organ, trout and manure, and got away
        with trout. The Beekeepers are the first to smell a rat, 3 days too late.
      """
  })
}

test "the ending names the pledges that got away in the order they were made" with scenarios {
  with_game(() => {
    (vote, ending) = finish(
      "--seed 108 --easy",
      """
        kiss anglers, kiss gardeners, kiss historians, promise pond, promise organ, promise ballroom
        meet gardeners historians, promise railway, promise clover, promise manure, promise trout
        """,
    )
    expect vote == "You 61, Crake 204"
    expect ending == """
      After the polls close, the gossip goes on.
        You promised 200k of a 100k budget for organ, clover, manure and trout, and
        got away with manure and trout. The Anglers are the first to smell a rat, 1
        day too late.
      """
  })
}

test "the ending singles out no pledge when they all got away" with scenarios {
  with_game(() => {
    (vote, ending) = finish(
      "--seed 0 --easy",
      """
        kiss dancers, kiss historians, kiss gardeners, promise trout, promise railway, promise museum
        promise clover, meet beekeepers gardeners, meet footballers gardeners, promise ballroom
        promise clock
        """,
    )
    expect vote == "You 166, Crake 57"
    expect ending == """
      After the polls close, the gossip goes on.
        You promised 150k of a 100k budget for trout, clover and clock. The Engineers
        are the first to smell a rat, 1 day too late.
      """
  })
}
