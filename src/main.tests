import server/scenarios { becomes_true, run_command, start_command }

test "each prompt is shown before the game waits for an answer" with scenarios {
  scenarios.run(main, autostart: false, () => {
    game = start_command("--seed 1")
    expect becomes_true(1s, () => game.stdout().ends_with("wait at the red light.\n"))
    game.type_text("\n")
    expect becomes_true(1s, () => game.stdout().ends_with("\"utter nonsense\".\n"))
    game.type_text("quit\n")
    expect game.wait_for_exit(1s) == 0
  })
}

test "the end of the input ends the game, and a bad option is refused" with scenarios {
  scenarios.run(main, autostart: false, () => {
    left = run_command("", input: "\n+20\n")
    expect left.exit_code == 0 and left.stdout.contains("You get off and walk.")
    expect run_command("--seed soon").exit_code == 2
  })
}
