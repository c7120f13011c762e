// Where a score has got to, and the deeds that take it there.

// `summary` is what someone is told who tries to do something at the wrong time.
pub table Stage | label: Str      | summary: Str {
  grading       | "With engraver" | "The engraver hasn't locked their grades yet."
  sampling      | "Sample check"  | "The engraver's grades are locked, and the sample is drawn."
  held          | "Fee held"      | "The fee is held for a manager to review."
  offered       | "Fee offered"   | "The sample is finished, and the engraver has yet to choose."
  full_grading  | "Full grading"  | "The engraver has asked for every page to be graded."
  settled       | "Settled"       | "The fee is settled."
  paid          | "Paid"          | "The fee has been paid."
  withdrawn     | "Withdrawn"     | "This commission has been withdrawn."
}

// The history tells of a deed with `told`, after the name of whoever did it. It leaves out
// pictures, which come by the hundred.
pub table Deed    | verb: Str                 | told: Str {
  commission      | "commission it"           | "commissioned the score"
  withdraw        | "withdraw it"             | "withdrew the commission"
  lock            | "lock the grades"         | "locked their grades, and the sample was drawn"
  finish_sample   | "finish the sample"       | "finished the sample"
  release         | "release the fee"         | "released the fee"
  accept          | "accept the fee"          | "accepted the scaled fee"
  ask_for_full    | "ask for a full grading"  | "asked for a full grading"
  finish_full     | "finish the full grading" | "finished the full grading"
  record_payment  | "record a payment"        | "recorded the payment"
  amend           | "edit the details"        | "edited the details"
  change_editor   | "change the editor"       | "changed the editor"
  change_pictures | "change the pictures"     | "changed the pictures"
}
