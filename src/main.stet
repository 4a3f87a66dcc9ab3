// The Guest in Room Twenty: reads a command from each line of input, and prints what comes of it.
import io
import ./game { Game }
import ./prose

fn show(text: Str) {
  Console.print("")
  for line in prose.screen_lines(text) { Console.print(line) }
  Console.print("")
}

fn main() {
  var game = Game.new(), input = io.stdin()
  show(game.opening())
  while not game.is_over {
    line = input.read_line() else return
    if game.respond(line) is some(response) { show(response) }
  }
}
