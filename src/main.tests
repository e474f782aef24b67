// These tests run the real main on a simulated machine.
import server/scenarios { becomes_true, run_command, start_command }

fn with_game(scene: fn()) { scenarios.run(main, autostart: false, scene) }

test "a game opens with its table and its paradox, and ends with its input" with scenarios {
  with_game(() => {
    played = run_command("--level 3 --deal 9")
    expect played.exit_code == 0 and played.stderr == ""
    expect played.stdout.contains("\nLevel 3, deal 9. Cards turned: 0 of 2.\n")
    expect played.stdout.contains("\nParadox! ") and played.stdout.ends_with("\n")
  })
}

test "a random deal can be passed on by the level and number that it shows" with scenarios {
  with_game(() => {
    dealt = run_command("--level 2").stdout
    (_, some(rest)) = dealt.cut_text("Level 2, deal ") else panic("there's no heading")
    (number, _) = rest.cut('.')
    expect run_command("--level 2 --deal {number}").stdout == dealt
    expect run_command("", input: "turn a\ntrue b\nnew\nnew 2 {number}\n").stdout
      .ends_with("Level 2, deal {rest}")
  })
}

test "each line is answered before the next is typed" with scenarios {
  with_game(() => {
    game = start_command("")
    expect becomes_true(1s, () => game.stdout().contains("Try: turn B"))
    game.type_text("turn a\n")
    expect becomes_true(1s, () => game.stdout().contains("Cards turned: 1 of 1."))
    game.type_text("quit\n")
    expect game.wait_for_exit(1s) == 0
  })
}

test "play goes on after nonsense, and nothing is read after quit" with scenarios {
  with_game(() => {
    played = run_command("", input: concat([[0xff, 0], "\n\nquit\r\nshow\n"]))
    expect played.stdout.ends_with(
      "I don't know that command. Type help for the list.\n\nGoodbye.\n\n"
    )
  })
}

test "a wrong option is refused" with scenarios {
  with_game(() => {
    refused = run_command(each("--level 0", "--level 6", "--deal -1", "extra"))
    expect refused.exit_code == 2 and refused.stdout == ""
  })
}

test "no line is wider than 80 columns" with scenarios {
  with_game(() => {
    played = run_command("--level 5 --deal 2", input: "help\nturn a b\nwhy\nturn c d\n")
    expect played.stdout.lines().all(line => line.size <= 80)
  })
}

const bad_cards = "Name the cards by their letters, as in: turn B, or: true A C"

// Plays these lines, and returns the last one's reply.
fn last_reply(options: Str, lines: [Str]) -> Text {
  earlier = run_command(options, input: lines[..lines.size - 1].join("\n")).stdout
  run_command(options, input: lines.join("\n")).stdout[earlier.size..].trim_end()
}

test "a word that's spelled with cards' letters is refused, and changes nothing" with scenarios {
  with_game(() => {
    deal = "--level 5 --deal 1"
    line = each("undo each", "clear Each", "undo bad", "false face", "turn bad", "flip A cab")
    expect last_reply(deal, ["label TTTTTTTT", line]) == bad_cards
    expect last_reply(deal, ["label TTTTTTTT", line, "undo HB", "undo ace", "undo g,d,f"])
      == last_reply(deal, ["show"])
  })
}

test "such a word is reported before a card that's off the table, or a solved deal" with scenarios {
  with_game(() => {
    deal = "--deal 1"
    expect last_reply(deal, [each("true add", "true each")]) == bad_cards
    expect last_reply(deal, ["true ace"]) == "The cards on the table are A, B, C and D."
    expect last_reply(deal, ["turn A", "suppose bad false"])
      == "Give cards and then one label for them, as in: suppose A true C false"

    win = ["turn A", "suppose abc false", "true dd", "false C A B A", "check"]
    expect last_reply(deal, win).contains("You win, with 1 check, 1 supposition and no hints!")
    expect last_reply(deal, win + ["undo bad"]) == bad_cards
    expect last_reply(deal, win + ["undo abd"]).starts_with("This deal is solved.")
  })
}
