// Which Reminds Me, Chairman: talk a council meeting past midnight.
import cli
import io
import ./commands
import ./meeting { Meeting, Move, opens_nothing }
import ./minutes
import ./narration
import ./okafor { Okafor }
import ./subjects { Subject }
import ./waverers { Deal }
import ./words { without_arrow_keys }

// Talk a council meeting past midnight, and save the bandstand.
data Options {
  seed: Int?,     // replay the meeting that has this number
  rematch: Bool,  // play a harder night, on which you need votes
}

Options is cli.Cli

fn show(text: Str) { Console.print("{text}\n") }

fn play(edit meeting: Meeting, move: Move) {
  proved require meeting.is_awaiting_move()
  claim meeting.is_over() or meeting.is_awaiting_move()

  seen = meeting.record.entries.size
  meeting.play(move)
  for turn in seen..meeting.record.entries.size {
    show(narration.narrate(meeting.record.entries[turn], turn))
  }
}

fn play_list(edit meeting: Meeting, answers: [Subject]) {
  proved require meeting.is_awaiting_move()
  claim meeting.is_over() or meeting.is_awaiting_move()

  seen = meeting.record.entries.size
  reception = meeting.play_list(answers)
  if reception == :not_asked { return show(narration.one_at_a_time()) }
  if reception == :too_long {
    return show(narration.too_many_answers(meeting.record.open.size))
  }

  for turn in seen..meeting.record.entries.size {
    entry = meeting.record.entries[turn]
    show(narration.narrate(entry, turn))

    // This can't wait for the last entry, since a third warning brings the finale.
    if reception == :interrupted and entry.event is :warned(_, _) { show(narration.rest_unheard()) }
  }
}

fn respond(edit meeting: Meeting, line: Str) {
  proved require meeting.is_awaiting_move()
  claim meeting.is_over() or meeting.is_awaiting_move()

  // One line never draws more than one warning.
  claim meeting.record.warnings() <= old meeting.record.warnings() + 1

  // A line that names several subjects never opens a digression.
  claim if commands.parse(line) is :several_subjects(_) {
    opens_nothing(old meeting.record, meeting.record)
  }

  match commands.parse(line) {
    :move(move) => play(edit meeting, move)
    :several_subjects(named) => play_list(edit meeting, named)
    :friends if meeting.record.deal is some(deal) => show(narration.sides(meeting.record, deal))
    :friends | :unknown => play(edit meeting, :mutter(line.trim()))
    :help => show(narration.help(meeting.record))
    :minutes => show(narration.minutes_not_ready())
    :silence => {}
  }
}

fn hold_meeting(seed: Int, deal: Deal?) {
  var meeting = Meeting(seed, deal), okafor = Okafor(), input = io.stdin()
  show(narration.introduction(meeting.record))
  while not meeting.is_over() {
    invariant meeting.is_over() or meeting.is_awaiting_move()

    Console.print(narration.prompt(meeting, okafor.pass_note(meeting)))
    line = input.read_line()
    Console.print("")
    match line {
      some(typed) => respond(edit meeting, without_arrow_keys(typed).utf8_lossy())
      none => play(edit meeting, :sit_down)
    }
  }

  if deal is none and meeting.record.outcome() == :saved {
    Console.print(narration.rematch_offer())
  }

  // The minutes are long, and would scroll the result out of sight.
  Console.print(narration.minutes_ready())
  _ = input.read_line()
  Console.print("\n{minutes.write(meeting.record, seed)}")
}

pub fn main() -> u8 {
  options = cli.read<Options>("chairman") catch e { return cli.report(e) }
  seed = options.seed else Random.below(10_000)
  deal: Deal? = if options.rematch { waverers.deal(seed) } else { none }
  hold_meeting(seed, deal) catch e { return io.report(2, "chairman: {e}") }

  0
}
