// Runs the real main, types lines into it and reads its replies.
import server/scenarios { HostProcess, becomes_true, start_command }
import ../main
import ./phrases { indent_of, listed }
import ./screens { Screen, read_screen }

const turn_limits = [1, 1, 2, 2, 3]  // for each level

// The running game, and how many bytes of its output have been read.
pub type Terminal { game: HostProcess, seen: Int = 0 }

// What the player knows as a deal begins.
pub data Opening { screen: Screen, paradox: List<Text>, turn_limit: Int }

// Returns each set of cards that may be turned.
pub fn Opening.choices(self) -> List<List<Int>> {
  @screen.card_sets().filter(choice => choice.size <= @turn_limit)
}

// Starts the real main on this deal, and reads its opening.
pub fn with_deal(level: Int, number: Int, play: fn(edit Terminal, Opening)) {
  scenarios.run(main.main, autostart: false, () => {
    var terminal = Terminal { game: start_command("--level {level} --deal {number}") }
    greeting = terminal.read()
    start = greeting.find_where(line => line.starts_with("Paradox!")) else panic("no paradox")
    opening = Opening {
      screen: read_screen(greeting),
      paradox: greeting[start..greeting.size - 2],
      turn_limit: turn_limits[level - 1],
    }

    play(edit terminal, opening)
  })
}

pub fn Terminal.type_in(edit self, line: Str) -> List<Text> {
  @game.type_text("{line}\n")
  @read()
}

// Turns these cards and no others, and returns the reply.
pub fn Terminal.lay_out(edit self, choice: [Int]) -> List<Text> {
  dealt = @type_in("reset")
  if choice.is_empty() { dealt } else { @type_in("turn {listed(choice)}") }
}

// Returns the reply that has just been printed, without the blank line that ends it.
fn Terminal.read(edit self) -> List<Text> {
  expect becomes_true(1s, () => @game.stdout().size > @seen)
  printed = @game.stdout()
  rows = printed[@seen..].lines()
  @seen = printed.size
  expect rows.last() == ""
  lines_in(rows[..rows.size - 1])
}

// Puts broken lines back together, as a reader's eye does. A row that's indented two further than
// the line above carries it on, unless that line opens a supposition, a list or a reason.
fn lines_in(rows: [Str]) -> List<Text> {
  var lines = List<Text>()
  for row in rows {
    expect row.size <= 80
    if edit lines.get(lines.size - 1) is some(above) {
      opens = above.is_empty()
        or above.trim().starts_with("Suppose")
        or above.ends_with(":")
        or above.starts_with("You rightly have")
      if not opens and indent_of(row) == indent_of(above) + 2 {
        above.add(" {row.trim_start()}")
        continue
      }
    }

    lines.push(row)
  }

  lines
}
