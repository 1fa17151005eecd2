// Helpers for the tests that run the real main on a simulated machine.
import server/scenarios { run_command }
import ./main

pub fn with_tool(scene: fn()) { scenarios.run(main.main, autostart: false, scene) }

// Replays the score, which has to end with 0 and no warning. Returns the lines that are printed,
// without the last one's newline.
pub fn replayed(options: Str, score: Str) -> Text {
  var printed = ""
  with_tool(() => {
    result = run_command("{options} replay -", input: score)
    expect result.exit_code == 0 and result.stderr == ""
    printed = result.stdout.strip_suffix("\n") else panic("the output ends with a newline")
  })

  printed
}

// A score's lines for these notes, all played at once.
pub fn chord_at(time: Int, player: Str, pitches: [Int]) -> Text {
  pitches.map(pitch => "{time} {player} on {pitch} 90\n").join("")
}

// When each of the player's notes starts, in milliseconds.
pub fn starts_of(player: Str, printed: Str) -> List<F64> {
  printed.lines()
    .filter(line => line.contains(" on ") and line.contains("player={player}"))
    .map(line => line.cut(' ').0.to_float() else panic("a line begins with its time"))
}
