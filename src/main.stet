// Which Reminds Me, Chairman: talk a council meeting past midnight.
import cli
import io
import ./commands
import ./meeting { Meeting, Move, opens_nothing }
import ./minutes
import ./narration
import ./okafor { Okafor }
import ./record { Record }
import ./subjects { Subject }
import ./waverers { Deal }
import ./words { without_arrow_keys }

// Talk a council meeting past midnight, and save the bandstand.
data Options {
  seed: Int?,     // replay the meeting that has this number
  rematch: Bool,  // play a harder night, on which you need votes
}

Options is cli.Cli

fn show(text: Str) { Console.print("{text}\n") }

// Narrates the entries from index `first` on. If the Chair interrupted a list, the player is told
// straight after the warning. That can't wait until last, since a third warning brings the finale.
fn narrate_from(record: Record, first: Size, is_interrupted: Bool = false) {
  for turn in first..record.entries.size {
    entry = record.entries[turn]
    show(narration.narrate(entry, turn))
    if is_interrupted and entry.event is :warned(_, _) { show(narration.rest_unheard()) }
  }
}

fn play(edit meeting: Meeting, move: Move) {
  proved require meeting.is_awaiting_move()
  claim meeting.is_over() or meeting.is_awaiting_move()

  seen = meeting.record.entries.size
  meeting.play(move)
  narrate_from(meeting.record, seen)
}

fn play_list(edit meeting: Meeting, answers: [Subject]) {
  proved require meeting.is_awaiting_move()
  claim meeting.is_over() or meeting.is_awaiting_move()

  seen = meeting.record.entries.size
  match meeting.play_list(answers) {
    :heard => narrate_from(meeting.record, seen)
    :interrupted => narrate_from(meeting.record, seen, is_interrupted: true)
    :too_long => show(narration.too_many_answers(meeting.record.open.size))
    :not_asked => show(narration.one_at_a_time())
  }
}

fn respond(edit meeting: Meeting, line: Str) {
  proved require meeting.is_awaiting_move()
  claim meeting.is_over() or meeting.is_awaiting_move()

  // One line never draws more than one warning.
  claim meeting.record.warnings() <= old meeting.record.warnings() + 1

  // A line that names several subjects never opens a digression.
  claim if commands.parse(line) is :several_subjects(_) {
    opens_nothing(old meeting.record, meeting.record)
  }

  match commands.parse(line) {
    :move(move) => play(edit meeting, move)
    :several_subjects(named) => play_list(edit meeting, named)
    :friends if meeting.record.deal is some(deal) => show(narration.sides(meeting.record, deal))
    :friends | :unknown => play(edit meeting, :mutter(line.trim()))
    :help => show(narration.help(meeting.record))
    :minutes => show(narration.minutes_not_ready())
    :silence => {}
  }
}

fn hold_meeting(seed: Int, deal: Deal?) {
  var meeting = Meeting(seed, deal), okafor = Okafor(), input = io.stdin()
  show(narration.introduction(meeting.record))
  while not meeting.is_over() {
    invariant meeting.is_over() or meeting.is_awaiting_move()

    Console.print(narration.prompt(meeting, okafor.pass_note(meeting)))
    line = input.read_line()
    Console.print("")
    match line {
      some(typed) => respond(edit meeting, without_arrow_keys(typed).utf8_lossy())
      none => play(edit meeting, :sit_down)
    }
  }

  if deal is none and meeting.record.outcome() == :saved {
    Console.print(narration.rematch_offer())
  }

  // The minutes are long, and would scroll the result out of sight.
  Console.print(narration.minutes_ready())
  _ = input.read_line()
  Console.print("\n{minutes.write(meeting.record, seed)}")
}

pub fn main() -> u8 {
  options = cli.read<Options>("chairman") catch e { return cli.report(e) }
  seed = options.seed else Random.below(10_000)
  deal: Deal? = if options.rematch { waverers.deal(seed) } else { none }
  hold_meeting(seed, deal) catch e { return io.report(2, "chairman: {e}") }

  0
}
