// voices --player NAME=VOICES... [OPTIONS] run --listen HOST:PORT --record FILE
// voices --player NAME=VOICES... [OPTIONS] replay SCORE
import cli
import io
import net
import sockets
import ./live
import ./record
import ./rig { Guarantee, KnobStep, Rate, Rig, Span, VoiceCount }
import ./score

// Merges several players' notes into one synthesizer with few voices and a slow cable.
data Options {
  players: Players,           // a player, and how many voices they're guaranteed
  limits: Limits,             // the most voices that a player may have, or 1 for a mono line
  voices: VoiceCount = 4,     // how many notes the synthesizer can sound
  rate: Rate = 100,           // how many messages the cable carries each second
  max_delay: Span = 100ms,    // drop a note that would start later than this
  chord_window: Span = 10ms,  // a player's notes within this time make one chord
  fade: Span = 300ms,         // how long a note fades after it's stopped
  knob_gap: Span = 50ms,      // the least time between two messages for one knob
  knob_step: KnobStep = 1,    // skip a knob's movements of less than this, until it rests
  command: Command,
}
  where players.sum(player => player.1) <= voices, "more voices are guaranteed than --voices gives",
    chord_window < max_delay, "--chord-window has to be less than --max-delay",
    limits.all(limit => players.any(player => player.0 == limit.0)),
    "--limit names someone who isn't a --player",
    limits.all(limit => limit.1 <= voices), "a --limit is more than --voices",
    limits.all(limit => players.all(player => player.0 != limit.0 or player.1 <= limit.1)),
    "a --limit is less than its player's guarantee"

type Command =
  | run(Run)  // take players' connections, and print the synthesizer's commands
  | replay(score: cli.FileOrDash)  // print what a written score would send and lose

data Run {
  listen: net.Address,  // where players connect
  record: cli.File,     // where to add a line for each stolen voice and dropped note
}

type Players = List<(Name, Guarantee)>
  where it.size > 0, "is needed at least once",
    Set.of(it.map(player => player.0)).size == it.size, "has a name twice"

type Limits = List<(Name, VoiceCount)>
  where Set.of(it.map(limit => limit.0)).size == it.size, "has a name twice"

type Name = Text where is_name(it), "takes a name of letters, digits, - and _"

Options is cli.Cli {
  players as "-p --player NAME=VOICES", limits as "--limit NAME=VOICES", command as "COMMAND"
}

Run is cli.Cli { listen as "--listen HOST:PORT" }

fn is_name(text: Str) -> Bool {
  not text.is_empty() and text.bytes.all(c => c.is_letter() or c.is_digit() or c is '-' | '_')
}

fn Options.rig(self) -> Rig {
  Rig {
    voices: @voices,
    guarantees: @players.map(player => player.1),
    limits: @players.map(player => @limits.first_where(limit => limit.0 == player.0)?.1),
    rate: @rate,
    max_delay: @max_delay,
    chord_window: @chord_window,
    fade: @fade,
    knob_gap: @knob_gap,
    knob_step: @knob_step,
  }
}

// Returns the --max-delay in milliseconds that it takes to get this many voices back, or none if
// the rig's is enough.
fn delay_needed(rig: Rig, count: Guarantee) -> Int? {
  time = rig.time_to_take_back(count)
  if rig.max_delay < time { time.micros().ceil_div(1000) } else { none }
}

fn run(rig: Rig, names: [Text], address: net.Address, record_path: Path) -> u8 {
  // The signals are queued to the end, so that a second Ctrl-C can't cut the last stops short.
  sockets.receive_signals([:int, :term, :hup, :quit], signals => {
    listener = net.listen(address.host, address.port) catch e { return io.report(2, "voices: {e}") }
    record.begin(record_path) catch e { return io.report(2, "voices: {e}") }
    if Sockets.local_address(listener) is some(bound) { Log.line("voices: listening on {bound}") }
    live.run(rig, names, listener, record_path, signals)
  })
}

fn replay(rig: Rig, names: [Text], path: Path?) -> u8 {
  text = io.reader_or_stdin(path).read_all() catch e { return io.report(2, "voices: {e}") }

  // The whole score is read first, so that a mistake can't leave a note that's never stopped.
  cues = score.parse(names, text) catch e {
    return io.report(2, "voices: line {e.number}: {e.message}")
  }

  io.with_stdout(add => score.play(rig, cues, output => add(output.line(names)))) catch e {
    return io.report(1, "voices: the output is incomplete: {e}")
  }

  0
}

fn main() -> u8 {
  options = cli.read<Options>("voices") catch e { return cli.report(e) }
  rig = options.rig()
  if rig.most_to_take_back() > 0 and delay_needed(rig, 1) is some(needed) {
    cure: LogLine = "a --max-delay of {needed}ms or a higher --rate"
    return io.report(2, "voices: no guaranteed voice can be taken back in time without {cure}")
  }

  if delay_needed(rig, rig.most_to_take_back()) is some(needed) {
    cure: LogLine = "a --max-delay of {needed}ms"
    Log.line("voices: warning: one chord can't take back the largest guarantee without {cure}")
  }

  names: List<Text> = options.players.map(player => Text(player.0))
  match options.command {
    :run(session) => run(rig, names, session.listen, session.record.path())
    :replay(file) => replay(rig, names, file.path())
  }
}
