// Options, input and exit codes, with the real main on a simulated machine. The tests in games/
// play whole games in the same way.
import server/scenarios { becomes_true, run_command, start_command }

pub fn with_game(scene: fn()) { scenarios.run(main, autostart: false, scene) }

test "a seed picks the town" with scenarios {
  with_game(() => {
    expect run_command("--easy --seed 1") == run_command("--easy --seed 1")
    expect run_command("--easy --seed 1") != run_command("--easy --seed 2")
  })
}

test "a town that's picked at random can be played again by its number" with scenarios {
  with_game(() => {
    first = run_command("--easy")
    title = first.stdout.lines()[0]
    seed = title.trim_prefix("PROMISES AFTER THE BABIES (town ").trim_suffix(")")
    expect run_command("--easy --seed {seed}") == first
  })
}

test "a seed has to be a whole number that isn't negative" with scenarios {
  with_game(() => {
    expect run_command("--seed={each("x", "-1", "1.5")}").exit_code == 2
  })
}

test "each line is answered as it arrives" with scenarios {
  with_game(() => {
    game = start_command("--easy --seed 1")
    expect becomes_true(1s, () => game.stdout().ends_with("Your move: kiss BABY, or help.\n"))
    game.type_text("kiss hattie\r\n")
    expect becomes_true(1s, () => game.stdout().contains("=== Day 2 of 11 ==="))
    game.type_text("quit\n")
    expect game.wait_for_exit(1s) == 0
  })
}

test "bytes that aren't text are a mistake, and the end of the input is a withdrawal"
    with scenarios {
  with_game(() => {
    result = run_command("--easy --seed 1", input: [0xff, '\n'])
    expect result.exit_code == 0 and result.stderr == ""
    expect result.stdout.ends_with("Type help to list them.\n\n{manual.farewell}\n")
  })
}

test "nothing is answered after quit" with scenarios {
  with_game(() => {
    result = run_command("--seed 1 --easy", input: "quit\nkiss dancers\n")
    expect result.exit_code == 0
    expect result.stdout.cut_text("Your move: kiss BABY, or help.\n").1
      == "\nYou withdraw from the race, to spend more time with your family.\n"
  })
}
