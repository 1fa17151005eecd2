// Helpers for the tests that run the real main on a simulated machine.
import server/scenarios { HostProcess, read_file, run_command, start_command, wait, write }
import ./main

pub fn with_tool(scene: fn()) { scenarios.run(main.main, autostart: false, scene) }

// Replays the score, which has to end with 0 and no warning. Returns the lines that are printed,
// without the last one's newline.
pub fn replayed(options: Str, score: Str) -> Text {
  var printed = ""
  with_tool(() => {
    result = run_command("{options} replay -", input: score)
    expect result.exit_code == 0 and result.stderr == ""
    printed = result.stdout.strip_suffix("\n") else panic("the output ends with a newline")
  })

  printed
}

// A score's lines for these notes, all played at once.
pub fn chord_at(time: Int, player: Str, pitches: [Int]) -> Text {
  pitches.map(pitch => "{time} {player} on {pitch} 90\n").join("")
}

// When each of the player's notes starts, in milliseconds.
pub fn starts_of(player: Str, printed: Str) -> List<F64> {
  printed.lines()
    .filter(line => line.contains(" on ") and line.contains("player={player}"))
    .map(line => line.cut(' ').0.to_float() else panic("a line begins with its time"))
}

// Starts a live session, and waits until it's listening.
pub fn start_session(options: Str = "", players: Str = "-p ann=2 -p bob=1") -> HostProcess {
  session = start_command("{players} {options} run --listen 127.0.0.1:8090 --record losses")
  wait(1s)
  session
}

// Sends lines from the device with this name, and returns what it's told.
pub fn say(device: Str, text: Str) -> Text {
  write(device, text, 200ms).map(reply => reply.body).join("")
}

pub fn without_times(text: Str) -> List<Text> {
  text.lines().map(line => copy (line.cut(' ').1 else panic("a line begins with its time")))
}

// What the session has sent to the synthesizer so far.
pub fn commands(session: HostProcess) -> List<Text> { without_times(session.stdout()) }

// What's in the session's record so far.
pub fn recorded() -> List<Text> {
  without_times(read_file("losses") else panic("there's a record"))
}
