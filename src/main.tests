// These tests run the real main on a simulated machine.
import server/scenarios { becomes_true, run_command, start_command }

const readme: [u8] = embed "../README.md"

test "each line is answered as it arrives, and quit ends the game" with scenarios {
  scenarios.run(main, autostart: false, () => {
    process = start_command("")
    expect becomes_true(1s, () => process.stdout().contains("three spare minutes"))
    process.type_text("wind watch\n")
    expect becomes_true(1s, () => process.stdout().contains("You wind the watch."))
    process.type_text("quit\n")
    expect process.wait_for_exit(1s) == 0
  })
}

test "the end of input ends the game quietly" with scenarios {
  scenarios.run(main, autostart: false, () => {
    run = run_command("", input: "\r\nhelp\r\nlook key")
    expect run.exit_code == 0 and run.stderr == ""
    expect run.stdout.contains("An iron key")
    expect run.stdout.lines().all(line => line.size <= 76)
  })
}

test "every word of every response is printed, and nothing else" with scenarios {
  scenarios.run(main, autostart: false, () => {
    input = "put ticket by phone\nwind watch\n\nleave\nlook phone\n{"leave\n".repeat(6)}"
    var game = Game.new(), said = game.opening()
    for line in input.lines() { said.add(" {game.respond(line) else ""}") }
    run = run_command("", input: "{input}look\n")
    expect run.stdout.words().list() == said.words().list()
    expect run.exit_code == 0 and run.stdout.ends_with("THE END\n\n")
  })
}

test "the example in README.md runs as shown" with scenarios {
  scenarios.run(main, autostart: false, () => {
    var input = "", shown = run_command("", input: "").stdout
    for line in readme.utf8_lossy().lines() {
      if line.strip_prefix("    > ") is some(typed) {
        input.add("{typed}\n")
      } else if line.starts_with("    ") {
        shown.add(line)
      }
    }

    expect input != ""
    expect run_command("", input: input).stdout.words().list() == shown.words().list()
  })
}
