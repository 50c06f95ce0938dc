// Plays one year, reading whole lines from standard input and printing whole lines.
import cli
import io
import ./game { Game }
import ./page { Page }

// The Small Parliament of Lunch. Chair a year of lunch votes inside a six-year-old named Wren.
data Options {}

Options is cli.Cli

fn show(page: Page) {
  for line in page.lines { Console.print(line) }
}

fn play() {
  var game = Game.new(), input = io.stdin()
  show(game.welcome())
  while not game.has_ended {
    line = input.read_line()
    show(game.answer(if line is some(typed) { typed.utf8_lossy() } else { "quit" }))
  }
}

fn main() -> u8 {
  claim never uses Random

  _ = cli.read<Options>("lunch") catch e { return cli.report(e) }
  play() catch e { return io.report(2, "lunch: {e}") }
  0
}
