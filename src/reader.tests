// A player who knows only the English that the real main prints. It shares no logic with the game,
// so it checks that the words mean what the game takes them to mean. These are its tests, and its
// reading, reasoning and typing are in reader/.
import random
import server/scenarios
import ./reader/memories { Memory }
import ./reader/phrases { cards_in, fitting, has, indented, letter, listed, phrase_for }
import ./reader/reasoning { known_cards, refute, suppose, working }
import ./reader/screens { Screen, read_screen }
import ./reader/terminals { Terminal, with_deal }
import ./reader/verdicts { check_labels, check_paradox, circle_line }

test "read as English, every layout is judged and explained rightly, and one wins" with scenarios {
  set_time_limit(120s)
  with_deal(each(1..=5), each(0..4), (terminal, opening) => {
    check_paradox(opening.screen, opening.paradox)

    [(choice, labels)] = explore(edit terminal, opening.screen, opening.turn_limit)
      else panic("there isn't just one way to win")
    screen = read_screen(terminal.lay_out(choice))
    reply = try_labels(edit terminal, screen, labels)
    expect reply[0] == "The table agrees with itself." and reply[1].starts_with("You win")
  })
}

// Turns each choice of cards, and checks what the game says of it. A win ends the deal, so this
// leaves out the choices and labels that should win, and returns them.
fn explore(edit terminal: Terminal, opening: Screen, turn_limit: Int) -> List<(List<Int>, Int)> {
  everyone = opening.everyone()
  var wins = List<(List<Int>, Int)>()
  for choice in opening.card_sets() {
    shown = terminal.lay_out(choice)
    if choice.size > turn_limit {
      expect shown[0].starts_with("Only {turn_limit} card")
      continue
    }

    screen = read_screen(shown)
    expect shown[0].ends_with(" Cards turned: {choice.size} of {turn_limit}.")
    expect screen == opening.turning(choice)

    solutions = working(screen, everyone)
    if solutions.is_empty() {
      check_paradox(screen, terminal.type_in("check"))
      continue
    }

    expect terminal.type_in("check")
      == ["No paradox now! These faces can be labeled. Still to label: {listed(everyone)}."]
    for labels in screen.labelings() {
      if solutions.has(labels) {
        wins.push((choice, labels))
      } else {
        check_labels(screen, try_labels(edit terminal, screen, labels), labels)
      }
    }
  }

  wins
}

// Labels every card, sees that the table shows it, and returns the reply to a check.
fn try_labels(edit terminal: Terminal, screen: Screen, labels: Int) -> List<Text> {
  truths = screen.everyone().map(card => has(labels, card))
  shown = terminal.type_in("label {truths.map(truth => if truth { "T" } else { "F" }).join("")}")
  expect read_screen(shown) == Screen { ..screen, labels: truths.map(truth => "{truth}") }
  terminal.type_in("check")
}

test "read as English, suppositions are followed and kept rightly on every layout" with scenarios {
  set_time_limit(120s)
  number = each(0..2)
  with_deal(each(1..=5), number, (terminal, opening) => {
    everyone = opening.screen.everyone()
    var rng = random.new(number)
    for choice in opening.choices() {
      var screen = read_screen(terminal.lay_out(choice))
      solutions = working(screen, everyone)
      for card in everyone {
        several = phrase_for(rng.sample(everyone, card + 1).sorted(), rng.below(256))
        for given in ["{letter(card)} true", "{letter(card)} false", several] {
          left = try_supposing(edit terminal, edit screen, given)
          expect fitting(solutions, given).all(labels => left.has(labels))
          if left.size == 1 { expect left == solutions }
        }
      }
    }
  })
}

// Supposes these labels and keeps what follows, and returns the labelings that are left.
fn try_supposing(edit terminal: Terminal, edit screen: Screen, given: Str) -> List<Int> {
  (lines, left) = suppose(screen, given)
  expect terminal.type_in("suppose {given}") == lines
  kept = terminal.type_in("keep")
  if left.is_empty() {
    expect kept == ["Nothing to keep. Try: suppose A true"]
  } else {
    for card in known_cards(screen, left) { screen.labels[card] = "{has(left[0], card)}" }
    expect read_screen(kept) == screen
  }

  left
}

test "read as English, each label's hint gives the shortest reason" with scenarios {
  set_time_limit(120s)
  number = each(0..12)  // At each level, one of these has a reason that branches.
  with_deal(each(1..=5), number, (terminal, opening) => {
    var screen = copy opening.screen
    while terminal.type_in("hint")[0].cut_text("Type: ") is (_, some(turn)) {
      screen = read_screen(terminal.type_in(turn))
    }

    everyone = screen.everyone()
    [solution] = working(screen, everyone) else panic("there isn't just one way to win")
    for card in everyone {
      (name, label) = (letter(card), has(solution, card))
      earlier = phrase_for(everyone[..card], solution)
      left = fitting(screen.labelings(), "{earlier} {name} {not label}")
      var expected = List<Text>(), found = Map<List<Int>, List<Text>>()
      if card > 0 { expected.push("You rightly have {earlier}.") }
      expected.push("  Suppose {name} is {not label}.")
      expected += indented(indented(refute(screen, left, edit found)))
      expected.push("Hint: {name} is {label}. Type: {label} {name}")
      expect terminal.type_in("hint") == expected
      _ = terminal.type_in("{label} {name}")
    }
  })
}

test "read as English, circles lists what was shown, and only stands in a paradox" with scenarios {
  set_time_limit(120s)
  with_deal(each(1..=5), each(0..4), (terminal, opening) => {
    var shown: List<(Screen, List<Int>)> = [(opening.screen, cards_in(opening.paradox[0]))]
    for choice in opening.choices().reversed() {
      screen = read_screen(terminal.lay_out(choice))
      verdict = terminal.type_in("check")[0]
      if verdict.starts_with("Paradox!") { shown.push((screen, cards_in(verdict))) }

      var expected = List<Text>()
      for (then, cited) in shown { expected.push_unique(circle_line(then, cited, screen)) }
      expect terminal.type_in("circles") == expected
      if expected.any(line => line.ends_with("standing.")) {
        expect working(screen, screen.everyone()).is_empty()
      }
    }
  })
}

test "read as English, undo takes back random play, in whole moves and in parts" with scenarios {
  set_time_limit(120s)
  number = each(0..4)
  with_deal(each(1..=5), number, (terminal, opening) => {
    everyone = opening.screen.everyone()
    var memory = Memory { screen: opening.screen, turn_limit: opening.turn_limit }
    var rng = random.new(number)
    for _ in 0..600 {
      named = rng.sample(everyone, 1 + rng.below(3))
      marks = everyone.map(_ => if rng.below(2) == 0 { "T" } else { "F" }).join("")
      match rng.below(16) {
        0 => memory.try_playing(edit terminal, "true {listed(named)}")
        1 => memory.try_playing(edit terminal, "false {listed(named)}")
        2 => memory.try_playing(edit terminal, "clear {listed(named)}")
        3 => memory.try_playing(edit terminal, "label {marks}")
        4 => memory.try_playing(edit terminal, "suppose {letter(named[0])} {rng.below(2) == 0}")
        5 => memory.try_playing(edit terminal, "keep")
        6 => memory.try_playing(edit terminal, "reset")
        7..=11 => memory.try_playing(edit terminal, "turn {listed(named)}")
        12 => memory.try_undoing(edit terminal, [])
        else => memory.try_undoing(edit terminal, named)
      }
    }

    for _ in 0..=memory.moves.size { memory.try_undoing(edit terminal, []) }
    expect memory.screen == opening.screen
  })
}
