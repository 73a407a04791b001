// Connects a session to standard input and output.
import cli
import io
import ./game
import ./session { Session }
import ./tactics

// Bluff with fellow cyclists over how many will make the next green light.
data Options {
  seed: Int?,   // replay a game; each one ends by printing its seed
  sharp: Bool,  // play against regulars who read hands, including yours
}

Options is cli.Cli { seed as "--seed N", sharp as "--sharp" }

// The proof that the regulars don't peek is about this one function, so nothing else may play them.
claim never uses tactics.choose except [game.Game.let_regulars_speak]

fn print(lines: [Text]) {
  for line in lines { Console.print(line) }
}

fn play(seed: Int, is_sharp: Bool) {
  var session = Session.new(seed, is_sharp), input = io.stdin()
  print(session.opening())
  while not session.is_over() {
    print(match input.read_line() {
      some(line) => session.respond(line.utf8_lossy())
      none => session.quit()
    })
  }

  Console.print("(To replay this game, use --seed {seed}{if is_sharp { " --sharp" } else { "" }}.)")
}

fn main() -> u8 {
  options = cli.read<Options>("green") catch e { return cli.report(e) }
  seed = options.seed else Random.below(1_000_000)
  play(seed, options.sharp) catch e { return io.report(1, "green: {e}") }

  0
}
