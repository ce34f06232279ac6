// Helpers for the tests that talk to the server.
import server/scenarios { write_bytes }
import ../main { with_server }

// Sends lines on the named connection, which stays open, and returns the lines that come back.
pub fn send(connection: Str, lines: Str) -> Text {
  write_bytes(connection, "{lines}\n", 1s).bytes().utf8_lossy().trim_suffix("\n")
}

// Sends each line that begins with `>` on a new connection, and expects the lines below it.
pub fn expect_dialog(dialog: Str) {
  with_server(() => {
    var seen = ""
    expect send("a", "bodies off") == "ok"
    for line in dialog.lines() {
      if line.strip_prefix("> ") is some(command) { seen.add("{line}\n{send("a", command)}\n") }
    }

    expect seen == "{dialog}\n"
  })
}

// Returns the answers, apart from the `now` lines.
pub fn answers_but_now(connection: Str, lines: [Text]) -> List<Text> {
  send(connection, lines.join("\n"))
    .lines()
    .filter_map(line => if line.starts_with("now ") { none } else { Text(line) })
}

// Returns the lines that move the clock on by `elapsed`, at most `step` at a time.
pub fn in_steps(elapsed: Int, step: Int) -> List<Text> {
  List.filled(elapsed / step, Text("advance {step}")) + ["advance {elapsed % step}"]
}

// The answers have to end with a report, whose total is as timed, then at once, then saved.
pub fn percent_saved(answers: [Text]) -> F64 {
  energies = answers[answers.size - 1].words().filter_map(word => word.cut('=').1?.to_float())
  100.0 * energies[2] / energies[1]
}
