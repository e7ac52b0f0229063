// The rules of the game: what each of the player's moves leads to.
import ./links
import ./record { Outcome, Record, minutes_to_midnight }
import ./subjects { Subject }

pub type Move = name(Subject) | anyway | sit_down

pub type Meeting { pub readonly record: Record }

pub fn Meeting.new() -> Meeting { Meeting { record: Record() } }

pub fn Meeting.is_over(self) -> Bool { @record.outcome() is not none }

pub fn Meeting.play(edit self, move: Move) {
  require not @is_over()

  // The bandstand is saved as soon as it's midnight, and not before.
  claim (@record.outcome() == :saved) == (@record.elapsed >= minutes_to_midnight)

  match move {
    :name(subject) => @raise(subject)
    :anyway => @wind_up()
    :sit_down => {}
  }

  if @record.elapsed >= minutes_to_midnight {
    @adjourn(:saved)
  } else if move == :sit_down {
    @adjourn(:sat_down)
  }
}

fn Meeting.raise(edit self, subject: Subject) {
  from = @record.subject()
  if subject == :bandstand or @record.open.has(subject) {
    @record.enter(:refused(:already_on(subject)))
  } else if links.are_linked(from, subject) {
    @record.enter(:digressed(from, subject))
  } else {
    @record.enter(:refused(:unlinked(from, subject)))
  }
}

fn Meeting.wind_up(edit self) {
  if @record.open.is_empty() {
    @record.enter(:refused(:nothing_open))
  } else {
    @record.enter(:closed(@record.subject(), @record.outer_subject()))
  }
}

fn Meeting.adjourn(edit self, outcome: Outcome) {
  proved require (outcome == :saved) == (@record.elapsed >= minutes_to_midnight)

  @record.enter(:adjourned(outcome, @record.open))
}
