// see-other-side [--level N] [--deal N]
//
// Reads a command from each line of standard input, and prints the reply.
import cli
import io
import ./commands
import ./dealer { DealId, Level }
import ./replies
import ./session { Session }
import ./wording

// Turn over cards that make claims about one another, until the table is free of paradox.
data Options {
  level: Level = 1,  // a higher level has more cards and more turns
  deal: u32?,        // play the deal with this number, and not a random one
}

Options is cli.Cli { level as "--level N", deal as "--deal N" }

// Any u32 names a deal, but a short number is easier to pass on to a friend.
fn random_deal_number() -> u32 { u32(Random.below(100_000)) }

// A blank line after each reply sets it apart from what the player types next.
fn print_reply(lines: [Text]) {
  for line in lines {
    for row in wording.fit_to_screen(line) { Console.print(row) }
  }

  Console.print("")
}

fn play(options: Options) {
  var sitting =
    Session.new(DealId { level: options.level, number: options.deal else random_deal_number() })
  print_reply(replies.introduction())
  print_reply(sitting.opening())

  var input = io.stdin()
  while input.read_line() is some(line) {
    parsed = commands.parse(line.utf8_lossy()) catch mistake {
      print_reply([mistake.advice])
      continue
    }

    command = parsed else continue
    print_reply(sitting.respond(command, random_deal_number()))
    if command is :quit { return }
  }
}

fn main() -> u8 {
  options = cli.read<Options>("see-other-side") catch e { return cli.report(e) }
  play(options) catch e { return io.report(2, "see-other-side: {e}") }
  0
}
