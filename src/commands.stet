// Reads what the player types.
import ./cards { CardSet }
import ./dealer { Level }
import ./walk { Known }

pub type Command =
  | turn(CardSet)
  | label(CardSet, Bool?)
  | label_all(List<Bool>)
  | suppose(Known)
  | keep
  | check
  | circles
  | hint
  | show
  | undo(CardSet?)
  | reset
  | new(level: Level?, number: u32?)
  | next
  | help
  | quit

pub table Mistake | advice: Str {
  unknown_command | "I don't know that command. Type help for the list."
  extra_words     | "That command takes nothing after it."
  bad_cards       | "Name the cards by their letters, as in: turn B, or: true A C"
  bad_labels      | "Give T or F for each card in order, as in: label TFFT"
  bad_supposition | "Give cards and then one label for them, as in: suppose A true C false"
  bad_deal        | "Give a level from 1 to 5 and perhaps a deal's number, as in: new 3 1234"
}

// Returns none for a blank line. Case doesn't matter, and a comma counts as a space.
pub fn parse(line: Str) -> Command? {
  tidy = line.lower_ascii().replace(",", " ")
  words = tidy.words().list()
  verb = try words.first()
  rest = words[1..]
  match verb {
    "turn" | "flip" => :turn(parse_cards(rest))
    "true" => :label(parse_cards(rest), true)
    "false" => :label(parse_cards(rest), false)
    "clear" => :label(parse_cards(rest), none)
    "label" => :label_all(parse_labels(rest))
    "suppose" => :suppose(parse_supposition(rest))
    "undo" => :undo(if rest.is_empty() { none } else { parse_cards(rest) })
    "new" => parse_new(rest)
    else => {
      command = bare_command(verb) else fail Mistake.unknown_command
      if not rest.is_empty() { fail Mistake.extra_words }
      command
    }
  }
}

table bare_command(verb: Str) -> Command? {
  "keep"                  => :keep
  "check" or "why"        => :check
  "circles"               => :circles
  "hint"                  => :hint
  "show"                  => :show
  "reset"                 => :reset
  "next"                  => :next
  "help" or "?"           => :help
  "quit" or "exit" or "q" => :quit
  else                    => none
}

// Letters may run together, so "ac" is "a c" and "a and c".
fn parse_cards(words: [Str]) -> CardSet {
  var chosen = CardSet {}
  for word in words.filter(word => word != "and") {
    if not may_run_together(word) { fail Mistake.bad_cards }
    for byte in word.bytes {
      seat = cards.Seat.of(Int(byte) - 'a') else fail Mistake.bad_cards
      chosen = chosen.including(seat)
    }
  }

  if chosen.is_empty() { fail Mistake.bad_cards }
  chosen
}

// Three or more letters have to be in alphabetical order, with none repeated, so that a word such
// as "each" isn't taken for cards.
fn may_run_together(letters: [u8]) -> Bool {
  letters.size < 3 or every index in 1..letters.size { letters[index - 1] < letters[index] }
}

fn parse_labels(words: [Str]) -> List<Bool> {
  marks = words.join("")
  if marks.is_empty() or marks.bytes.any(mark => mark is not 't' | 'f') { fail Mistake.bad_labels }
  marks.bytes.map(mark => mark == 't')
}

// Reads groups such as "a c true" and "b is false".
fn parse_supposition(words: [Str]) -> Known {
  var given = Known {}, group = List<Str>()
  for word in words {
    match word {
      "is" | "are" | "and" => {}
      "true" | "false" => {
        chosen = parse_cards(group) catch _ { fail Mistake.bad_supposition }
        for seat in chosen.seats() { given = given.supposing(seat, word == "true") }
        group.clear()
      }
      else => group.push(word)
    }
  }

  if given.cards().is_empty() or not group.is_empty() { fail Mistake.bad_supposition }
  if not given.trues.within(given.falses).is_empty() { fail Mistake.bad_supposition }
  given
}

fn parse_new(words: [Str]) -> Command {
  match words {
    [] => :new(none, none)
    [level] => :new(parse_level(level), none)
    [level, number] =>
      :new(parse_level(level), u32.of(parse_number(number)) else fail Mistake.bad_deal)
    else => fail Mistake.bad_deal
  }
}

fn parse_level(word: Str) -> Level { Level.of(parse_number(word)) else fail Mistake.bad_deal }
fn parse_number(word: Str) -> Int { word.to_int() else fail Mistake.bad_deal }
