import server/scenarios { becomes_true, run_command, start_command }

const readme: [u8] = embed "../README.md"

test "each prompt is shown before the game waits for an answer" with scenarios {
  scenarios.run(main, autostart: false, () => {
    game = start_command("--seed 1")
    expect becomes_true(1s, () => game.stdout().ends_with("wait at the red light.\n"))
    game.type_text("\n")
    expect becomes_true(1s, () => game.stdout().ends_with("\"utter nonsense\".\n"))
    game.type_text("quit\n")
    expect game.wait_for_exit(1s) == 0
  })
}

test "the end of the input ends the game, and a bad option is refused" with scenarios {
  scenarios.run(main, autostart: false, () => {
    left = run_command("", input: "\n+20\n")
    expect left.exit_code == 0 and left.stdout.contains("You get off and walk.")
    expect run_command("--seed soon").exit_code == 2
  })
}

test "the program prints all of a session's lines, and then the seed" (seed: Int) with scenarios {
  typed = List.filled_by(200, at => ["raise", "notes", "+30", "utter nonsense"][at % 4])
  (is_sharp, flag) = each((false, ""), (true, " --sharp"))
  var session = Session.new(seed, is_sharp), lines = session.opening()
  for line in typed {
    if not session.is_over() { lines += session.respond(line) }
  }

  expected = lines.join("\n") + "\n(To replay this game, use --seed {seed}{flag}.)\n"
  scenarios.run(main, autostart: false, () => {
    played = run_command("--seed {seed}{flag}", input: typed.join("\n"))
    expect played.exit_code == 0 and played.stdout == expected
  })
}

test "without a seed, games differ, and the seed that's printed replays one" with scenarios {
  scenarios.run(main, autostart: false, () => {
    games = List.filled_by(2, _ => run_command("", input: "\nn\n").stdout)
    expect games[0] != games[1]
    (_, some(seed)) = games[0].trim().trim_suffix(".)").cut_last(' ') else panic("no seed")
    expect run_command("--seed {seed}", input: "\nn\n").stdout == games[0]
  })
}

test "a seed may be negative, but has to be a number" with scenarios {
  scenarios.run(main, autostart: false, () => {
    played = run_command("--seed -5 --sharp", input: "\nn\n")
    expect played.exit_code == 0 and played.stdout.contains("The bid of 570 was nonsense, by 110.")
    expect played.stdout.ends_with("(To replay this game, use --seed -5 --sharp.)\n")

    refused = run_command("--seed soon")
    expect refused.exit_code == 2 and refused.stdout == "" and refused.stderr.contains("--seed")
  })
}

test "the light in README.md plays as it's shown" with scenarios {
  [before, example, _] = readme.utf8_lossy().split_text("```").list() else panic("one example")
  expect before.contains("    tmp/main --seed 5\n")

  // The terminal echoes what's typed, which is Enter and then 550.
  printed = example.trim_prefix("text").replace("light.\n\n", "light.\n").replace("\n550\n", "\n")
  expect printed.contains("RED LIGHT 1") and printed.contains("The bid of 550")
  scenarios.run(main, autostart: false, () => {
    expect run_command("--seed 5", input: "\n550\n").stdout.contains(printed)
  })
}
