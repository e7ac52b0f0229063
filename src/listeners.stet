// The people who have to sit through the speech.

pub table Listener | label: Str  | title: Str {
  stubbs           | "STUBBS"    | "Cllr Stubbs"
  major            | "THE MAJOR" | "Major Fanshawe"
  mrs_pell         | "MRS PELL"  | "Mrs Pell"
  reporter         | "REPORTER"  | "The man from the Gazette"
}
