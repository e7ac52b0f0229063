// The Clerk's minutes: one item for each entry in the record, indented by how deep the speech was.
import printf
import ./anecdotes
import ./layout
import ./record { Entry, Event, Heckle, Outcome, Record, Refusal, minutes_to_midnight }
import ./subjects { Subject, names_of }
import ./waverers { roll_call }

const time_width = 10

pub fn write(record: Record, seed: Int) -> Text {
  heading = "MUCH DAWDLING TOWN COUNCIL\nMinutes of meeting no. {seed}, item 14: the bandstand"
    + if record.deal is none { "" } else { " (a rematch)" }
  undertaking = layout.labelled(stamp(0), time_width, "Cllr Ambler undertook to be brief.")
  items = [undertaking] + record.entries.map(entry => item(entry))
  signature = "Certified a true record, I am sorry to say.\nE. Tibbs (Miss), Clerk"
  [heading, items.join("\n"), layout.paragraph(summary(record)), signature].join("\n\n")
}

fn stamp(at: Int) -> Text { layout.clock(at).pad_start(8) }

fn item(entry: Entry) -> Text {
  // An ending lines up with the opening that it belongs to.
  is_ending = entry.event is :closed(_, _) | :recalled(_, _) | :abandoned(_, _, _)
  level = if is_ending { entry.depth - 1 } else { entry.depth }
  duration = if entry.minutes > 0 { " ({entry.minutes} min)" } else { "" }
  layout.labelled(stamp(entry.at), time_width + 2 * level, "{describe(entry)}{duration}")
}

fn describe(entry: Entry) -> Text {
  is_new = entry.minutes > 0
  match entry.event {
    :digressed(from, to) => {
      turn = "Cllr Ambler passed from {from.full_name} to {to.full_name}"
      if is_new {
        "{turn}, and began on {anecdotes.about(to).title}."
      } else {
        "{turn}. See above."
      }
    }
    :closed(subject, _) => "Unprompted, Cllr Ambler {disposal(subject, is_new)}."
    :recalled(subject, _) => "Cllr Ambler correctly {disposal(subject, is_new)}."
    :abandoned(subject, answer, _) => {
      attempt = if answer is some(wrong) { "offered {wrong.full_name}" } else { "had no idea" }
      "Cllr Ambler {attempt}. The Chair ruled that it was {subject.full_name}, now abandoned."
    }
    :challenged(open_count) => {
      "The Chair demanded relevance, with {open_count.with_noun("digression")} open."
    }
    :refused(refusal) => describe_refusal(refusal)
    :muttered(words) => {
      quotation = printf.replace_control_chars(words.replace("\t", " "))
      "Cllr Ambler said \"{quotation}\". The Clerk has checked."
    }
    :heckled(listener, heckle) => "{listener.full_name} {describe_heckle(heckle)}"
    :intervened(listener) =>
      "{listener.full_name} spoke on {listener.weakness.full_name}, with feeling."
    :warned(:lost_thread, number) => "Warning {number} was given, for losing the thread."
    :warned(:wasting_time, number) => "Warning {number} was given, for failing even to waste time."
    :befriended(waverer, pet) =>
      "{waverer.full_name} was won over by {pet.full_name}. It takes all sorts."
    :offended(waverer, sore) =>
      "{waverer.full_name} turned against Cllr Ambler, over {sore.full_name}."
    :divided(division, friends) => {
      result = if division.is_survived_with(friends) { "survived" } else { "lost" }
      "The {layout.clock(division.at)} division was held. Friends of Cllr Ambler: "
        + "{roll_call(friends)}. Needed: {division.needed}. Cllr Ambler {result}."
    }
    :adjourned(outcome, still_open) => "{resolution(outcome)}{matters_arising(still_open)}"
  }
}

fn disposal(subject: Subject, is_new: Bool) -> Text {
  "disposed of {subject.full_name}{if is_new { "" } else { ", again" }}"
}

fn describe_refusal(refusal: Refusal) -> Text {
  match refusal {
    :unlinked(from, to, _) =>
      "Cllr Ambler tried to get from {from.full_name} to {to.full_name}, and could not."
    :already_on(subject) => "Cllr Ambler tried to raise {subject.full_name}, not having left off."
    :nothing_open => "Cllr Ambler tried to close a digression. There was not one."
    :out_of_turn(subject) =>
      "Cllr Ambler tried to close a digression out of turn, naming {subject.full_name}."
    :not_open(subject) => "Cllr Ambler tried to close {subject.full_name}. It was not open."
    :nothing_asked => "Cllr Ambler declined to answer a question. There had not been one."
    :name_required => "Cllr Ambler hoped to get by without naming it, and did not."
  }
}

fn describe_heckle(heckle: Heckle) -> Text {
  match heckle {
    :repetition(subject, at) =>
      "recalled hearing of {subject.full_name} at {layout.clock(at)}. This is so."
    :loose_end(subject) => "asked, \"{anecdotes.about(subject).question}\""
  }
}

table resolution(outcome: Outcome) -> Str {
  :saved    => "The motion was found to have expired at midnight. The bandstand remains."
  :sat_down => "Cllr Ambler sat down. RESOLVED, that the bandstand be a car park."
  :silenced => "Cllr Ambler was sat down. RESOLVED, that the bandstand be a car park."
  :outvoted => "Cllr Ambler was no longer heard. RESOLVED, that the bandstand be a car park."
}

fn matters_arising(still_open: [Subject]) -> Text {
  if still_open.is_empty() { return "" }

  " Still open, latest first: {names_of(still_open.reversed())}."
}

fn summary(record: Record) -> Text {
  opened = record.entries.count(entry => entry.event is :digressed(_, _))
  repeated = record.entries.count(entry => entry.event is :digressed(_, _) and entry.minutes == 0)
  recalled = record.entries.count(entry => entry.event is :recalled(_, _))
  hurried = record.entries.count(entry => entry.event is :closed(_, _))
  abandoned = record.entries.count(entry => entry.event is :abandoned(_, _, _))
  deepest = record.entries.map(entry => entry.depth).max() else 0
  "The item took {record.elapsed.with_noun("minute")}, of which 0 were spent on the merits. "
    + "Digressions opened: {opened} ({repeated} repeated). Closed on demand: {recalled}. "
    + "Closed unprompted: {hurried}. Abandoned: {abandoned}. Still open: {record.open.size}. "
    + "Greatest depth: {deepest}."
}
