// These tests run the real main on a simulated machine.
import server/scenarios { becomes_true, run_command, start_command }

fn with_game(scene: fn()) { scenarios.run(main, autostart: false, scene) }

test "a game opens with its table and its paradox, and ends with its input" with scenarios {
  with_game(() => {
    played = run_command("--level 3 --deal 9")
    expect played.exit_code == 0 and played.stderr == ""
    expect played.stdout.contains("\nLevel 3, deal 9. Cards turned: 0 of 2.\n")
    expect played.stdout.contains("\nParadox! ") and played.stdout.ends_with("\n")
  })
}

test "a random deal can be passed on by the level and number that it shows" with scenarios {
  with_game(() => {
    dealt = run_command("--level 2").stdout
    (_, some(rest)) = dealt.cut_text("Level 2, deal ") else panic("there's no heading")
    (number, _) = rest.cut('.')
    expect run_command("--level 2 --deal {number}").stdout == dealt
    expect run_command("", input: "turn a\ntrue b\nnew\nnew 2 {number}\n").stdout
      .ends_with("Level 2, deal {rest}")
  })
}

test "each line is answered before the next is typed" with scenarios {
  with_game(() => {
    game = start_command("")
    expect becomes_true(1s, () => game.stdout().contains("Try: turn B"))
    game.type_text("turn a\n")
    expect becomes_true(1s, () => game.stdout().contains("Cards turned: 1 of 1."))
    game.type_text("quit\n")
    expect game.wait_for_exit(1s) == 0
  })
}

test "play goes on after nonsense, and nothing is read after quit" with scenarios {
  with_game(() => {
    played = run_command("", input: concat([[0xff, 0], "\n\nquit\r\nshow\n"]))
    expect played.stdout.ends_with(
      "I don't know that command. Type help for the list.\n\nGoodbye.\n\n"
    )
  })
}

test "a wrong option is refused" with scenarios {
  with_game(() => {
    refused = run_command(each("--level 0", "--level 6", "--deal -1", "extra"))
    expect refused.exit_code == 2 and refused.stdout == ""
  })
}

test "no line is wider than 80 columns" with scenarios {
  with_game(() => {
    played = run_command("--level 5 --deal 2", input: "help\nturn a b\nwhy\nturn c d\n")
    expect played.stdout.lines().all(line => line.size <= 80)
  })
}
