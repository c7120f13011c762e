// The scale that engravers and editors both grade by, from the simplest page to the most crowded.
// Grades go by letters, so that they can't be mistaken for page numbers.
pub table Grade | letter: Str | label: Str | description: Str {
  open          | "A"         | "Open"     | "Long notes and rests on a few staves, with little to mark."
  light         | "B"         | "Light"    | "One voice to a staff, plain rhythms, some dynamics or lyrics."
  moderate      | "C"         | "Moderate" | "Running passages and slurs, with regular markings."
  dense         | "D"         | "Dense"    | "Chords or shared staves, tuplets, and many accidentals."
  crowded       | "E"         | "Crowded"  | "Many voices at once, with collisions to resolve by hand."
}

pub fn Grade.title(self) -> Text { "{@letter} · {@label}" }
