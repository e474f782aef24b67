// These tests run the real main on a simulated machine.
import server/scenarios { becomes_true, run_command, start_command }

fn with_game(scene: fn()) { scenarios.run(main, autostart: false, scene) }

test "a game opens with its table and its paradox, and ends with its input" with scenarios {
  with_game(() => {
    played = run_command("--level 3 --deal 9")
    expect played.exit_code == 0 and played.stderr == ""
    expect played.stdout.contains("\nLevel 3, deal 9. Cards turned: 0 of 2.\n")
    expect played.stdout.contains("\nParadox! ") and played.stdout.ends_with("\n")
  })
}

test "a random deal can be passed on by the level and number that it shows" with scenarios {
  with_game(() => {
    dealt = run_command("--level 2").stdout
    (_, some(rest)) = dealt.cut_text("Level 2, deal ") else panic("there's no heading")
    (number, _) = rest.cut('.')
    expect run_command("--level 2 --deal {number}").stdout == dealt
    expect run_command("", input: "turn a\ntrue b\nnew\nnew 2 {number}\n").stdout
      .ends_with("Level 2, deal {rest}")
  })
}

test "each line is answered before the next is typed" with scenarios {
  with_game(() => {
    game = start_command("")
    expect becomes_true(1s, () => game.stdout().contains("Try: turn B"))
    game.type_text("turn a\n")
    expect becomes_true(1s, () => game.stdout().contains("Cards turned: 1 of 1."))
    game.type_text("quit\n")
    expect game.wait_for_exit(1s) == 0
  })
}

test "play goes on after nonsense, and nothing is read after quit" with scenarios {
  with_game(() => {
    played = run_command("", input: concat([[0xff, 0], "\n\nquit\r\nshow\n"]))
    expect played.stdout.ends_with(
      "I don't know that command. Type help for the list.\n\nGoodbye.\n\n"
    )
  })
}

test "a wrong option is refused" with scenarios {
  with_game(() => {
    refused = run_command(each("--level 0", "--level 6", "--deal -1", "extra"))
    expect refused.exit_code == 2 and refused.stdout == ""
  })
}

test "an option that's out of range is named" with scenarios {
  with_game(() => { expect run_command("--level 6").stderr.contains("--level") })
}

test "no line is wider than 80 columns" with scenarios {
  with_game(() => {
    played = run_command("--level 5 --deal 2", input: "help\nturn a b\nwhy\nturn c d\n")
    expect played.stdout.lines().all(line => line.size <= 80)
  })
}

const bad_cards = "Name the cards by their letters, as in: turn B, or: true A C"

// Plays these lines, and returns the last one's reply.
fn last_reply(options: Str, lines: [Str]) -> Text {
  earlier = run_command(options, input: lines[..lines.size - 1].join("\n")).stdout
  run_command(options, input: lines.join("\n")).stdout[earlier.size..].trim_end()
}

test "a word that's spelled with cards' letters is refused, and changes nothing" with scenarios {
  with_game(() => {
    deal = "--level 5 --deal 1"
    line = each("undo each", "clear Each", "undo bad", "false face", "turn bad", "flip A cab")
    expect last_reply(deal, ["label TTTTTTTT", line]) == bad_cards
    expect last_reply(deal, ["label TTTTTTTT", line, "undo HB", "undo ace", "undo g,d,f"])
      == last_reply(deal, ["show"])
  })
}

test "such a word is reported before a card that's off the table, or a solved deal" with scenarios {
  with_game(() => {
    deal = "--deal 1"
    expect last_reply(deal, [each("true add", "true each")]) == bad_cards
    expect last_reply(deal, ["true ace"]) == "The cards on the table are A, B, C and D."
    expect last_reply(deal, ["turn A", "suppose bad false"])
      == "Give cards and then one label for them, as in: suppose A true C false"

    win = ["turn A", "suppose abc false", "true dd", "false C A B A", "check"]
    expect last_reply(deal, win).contains("You win, with 1 check, 1 supposition and no hints!")
    expect last_reply(deal, win + ["undo bad"]) == bad_cards
    expect last_reply(deal, win + ["undo abd"]).starts_with("This deal is solved.")
  })
}

test "a deal can be won with flip and why, and every check on the way is counted" with scenarios {
  with_game(() => {
    deal = "--level 1 --deal 1"
    lines = ["turn A B", "flip A", "true D", "why", "label TTFF", "check", "label f, f f t", "why"]
    expect last_reply(deal, lines[..1]) == "Only 1 card may be turned at a time."
    expect last_reply(deal, lines[..4])
      == "No paradox now! These faces can be labeled. Still to label: A, B and C."
    expect last_reply(deal, lines[..6]) == """
      No paradox now, but these labels don't work:
        C is labeled false, but under your labels its claim is true.
      """
    expect last_reply(deal, lines) == """
      The table agrees with itself.
      You win, with 3 checks and no hints!
      Type next for level 2, or new for another like this.
      """
  })
}

test "a mistyped label, new or next is told how to type it" with scenarios {
  with_game(() => {
    for line in ["label true false", "label"] {
      expect last_reply("--deal 1", [line])
        == "Give T or F for each card in order, as in: label TFFT"
    }

    for line in ["new 6", "new 1 4294967296", "new 1 2 3"] {
      expect last_reply("--deal 1", [line])
        == "Give a level from 1 to 5 and perhaps a deal's number, as in: new 3 1234"
    }

    expect last_reply("--deal 1", ["next 2"]) == "That command takes nothing after it."
  })
}

test "a deal that's solved at the last level offers only new, and can be shown" with scenarios {
  with_game(() => {
    deal = "--level 5 --deal 42"
    win = ["turn B", "hint", "turn A B E F", "label TFFFTTFF", "check"]
    expect last_reply(deal, win) == """
      The table agrees with itself.
      You win, with 1 check and 1 hint!
      Type new for another deal.
      """
    line = each("turn A", "false A", "clear H", "label T", "reset", "check", "hint")
    expect last_reply(deal, win + [line]) == "This deal is solved. Type new for another deal."
    expect last_reply(deal, win + [line, "show"]) == last_reply(deal, win[..4])
  })
}

test "turning a card whose faces mean the same breaks a circle, and mends nothing" with scenarios {
  with_game(() => {
    deal = "--level 1 --deal 22"
    expect last_reply(deal, ["turn B", "circles"]) == "B, C and D, as dealt: broken."
    expect last_reply(deal, ["turn B", "check"]).starts_with("Paradox! B, C and D can't all be")
    expect last_reply(deal, ["turn B", "check", "circles"]) == """
      B, C and D, as dealt: broken.
      B, C and D, with B turned: standing.
      """
  })
}

test "a hint's reason can branch twice, and its long lines are broken" with scenarios {
  with_game(() => {
    expect last_reply("--level 5 --deal 234", ["turn def", "hint"]) == """
        Suppose A is false.
          With A false, D's claim fails, so D is false.
          Suppose C is true.
            Suppose G is true.
              G is true, so its claim holds. That makes H true.
              With G true, H's claim fails, yet H is true. Contradiction!
            Suppose instead that G is false.
              G is false, so its claim fails. That makes H false.
              H is false, so its claim fails. With G false, that makes E true.
              C is true, so its claim holds. With E true and D false, that makes F
                false.
              With C and E true and D and F false, F's claim holds, yet F is false.
                Contradiction!
          Suppose instead that C is false.
            With C and D false, C's claim holds, yet C is false. Contradiction!
      Hint: A is true. Type: true A
      """
  })
}

test "new drops an unsolved deal without asking, and the largest number can be won" with scenarios {
  with_game(() => {
    deal = "--level 2 --deal 7"
    lines = ["turn D", "label TTFFT", "new 1 4294967295", "undo", "turn C", "label TTTF", "check"]
    expect last_reply(deal, lines[..3])
      .starts_with("Level 1, deal 4294967295. Cards turned: 0 of 1.")
    expect last_reply(deal, lines[..4]) == "Nothing to undo."
    expect last_reply(deal, lines).contains("\nYou win, with 1 check and no hints!\n")
  })
}
