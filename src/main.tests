// These tests run the real main on a simulated machine.
import server/scenarios { run_command }

fn with_game(scene: fn()) { scenarios.run(main, autostart: false, scene) }

test "a seed picks the town" with scenarios {
  with_game(() => {
    expect run_command("--seed 1") == run_command("--seed 1")
    expect run_command("--seed 1") != run_command("--seed 2")
  })
}

test "a seed has to be a whole number that isn't negative" with scenarios {
  with_game(() => {
    expect run_command("--seed={each("x", "-1", "1.5")}").exit_code == 2
  })
}
