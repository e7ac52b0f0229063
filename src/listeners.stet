// The people who have to sit through the speech.
import ./subjects { Subject }

// Each has a weakness: a subject that they can't hear raised without making a speech of their own.
// None is within two links of the bandstand, so the player has to steer for it.
pub table Listener | label: Str  | full_name: Str           | weakness: Subject {
  stubbs           | "STUBBS"    | "Cllr Stubbs"            | :ferrets
  major            | "THE MAJOR" | "Major Fanshawe"         | :submarines
  mrs_pell         | "MRS PELL"  | "Mrs Pell"               | :moths
  reporter         | "REPORTER"  | "Mr Dill of the Gazette" | :eels
}

pub fn Listener.speech(self) -> Text {
  match self {
    :stubbs => "I had a ferret. Doris. She's the only one who ever liked me for myself. I've a "
      + "photograph here. I've several. No, I'm all right, Chairman, let me finish."
    :major =>
      "On a point of information! Suppose that this carafe is Norway. The Clerk is a convoy. "
        + "Now, I am under the table, and none of you knows that I am here."
    :mrs_pell =>
      "Moths, dear? I have killed four thousand and six. I keep a book. The first was on "
        + "my honeymoon, and I remember every one. The second was in Filey."
    :reporter => "I broke the eel story, you know. It very nearly went national. If the sub-editor "
      + "had left in my second paragraph, which I can give you from memory..."
  }
}
