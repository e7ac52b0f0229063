// Whom Cllr Okafor's note names. There's one whenever the speech is at the bandstand.
//
// It's about an undecided waverer if there is one, and otherwise a listener who has yet to be set
// off. Okafor counts round those who are left, and goes one place further after each challenge.
import ./listeners { Listener }
import ./meeting { Meeting }
import ./record { Record }
import ./subjects { Subject }
import ./waverers { Waverer }

pub type Note = win_over(Waverer, pet: Subject) | set_off(Listener)

// What Okafor remembers from one note to the next.
pub type Okafor {
  last_waverer: Waverer? = none,
  challenges_seen: Size = 0,
  skips: Size = 0,  // how often a waverer has been passed over, so as not to be named twice running
}

pub fn Okafor.new() -> Okafor { Okafor {} }

// Call this for every prompt, since each note depends on the one before it.
pub fn Okafor.pass_note(edit self, meeting: Meeting) -> Note? {
  record = meeting.record
  if not record.open.is_empty() { return none }
  if record.deal is some(deal) and @choose_waverer(record, meeting.challenges) is some(waverer) {
    return :win_over(waverer, deal.pet_of(waverer))
  }

  :set_off(try choose_listener(record, meeting.challenges))
}

fn Okafor.choose_waverer(edit self, record: Record, challenges: Size) -> Waverer? {
  // The note never names a waverer who has taken a side, and names one who hasn't if there is one.
  claim match result {
    some(waverer) => record.side_of(waverer) == :undecided
    none => every waverer: Waverer { record.side_of(waverer) != :undecided }
  }

  undecided = Waverer.all.filter(waverer => record.side_of(waverer) == :undecided)
  if undecided.is_empty() { return none }

  // If waverers took sides during a challenge, the next place among the rest may be the same one's.
  is_repeat = count_round(undecided, challenges + @skips) == @last_waverer
  if challenges > @challenges_seen and is_repeat { @skips += 1 }

  @challenges_seen = challenges
  @last_waverer = count_round(undecided, challenges + @skips)
  @last_waverer
}

// No listener is passed over, so the same one may be named again once another has been set off.
fn choose_listener(record: Record, challenges: Size) -> Listener? {
  unheard = Listener.all.filter(listener => not record.has_heard_from(listener))
  if unheard.is_empty() { none } else { count_round(unheard, challenges) }
}

fn count_round<T: Copy>(people: [T], places: Int) -> T { people[places % people.size] }
