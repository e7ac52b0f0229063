// How text and times are set out on the terminal.
import unicode
import unicode/wrapping
import ./record { minutes_to_midnight }

pub const page_width = 79

// Wraps text in a column that starts at `margin`, with the label to the left of its first row.
pub fn labelled(label: Str, margin: Size, text: Str) -> Text {
  rows =
    wrapping.at_spaces(text, F64(page_width - margin), word => F64(unicode.display_width(word)))
  label.pad_end(margin) + rows.join("\n" + " ".repeat(margin))
}

pub fn paragraph(text: Str) -> Text { labelled("", 0, text) }

// Returns the time on the chamber's clock, this many minutes into the speech.
pub fn clock(elapsed: Int) -> Text {
  since_noon = 12 * 60 - minutes_to_midnight + elapsed
  hour = since_noon / 60 % 12
  half = if elapsed < minutes_to_midnight { "pm" } else { "am" }
  "{if hour == 0 { 12 } else { hour }}:{(since_noon % 60).zero_pad(2)} {half}"
}

expect clock(0) == "9:00 pm" and clock(65) == "10:05 pm" and clock(179) == "11:59 pm"
expect clock(180) == "12:00 am" and clock(187) == "12:07 am"
expect labelled("A", 72, "one two three") == "A{" ".repeat(71)}one two\n{" ".repeat(72)}three"
