// Where a score has got to, and the deeds that take it there.

pub table Stage | label: Str {
  grading       | "With engraver"
  sampling      | "Sample check"
  held          | "Fee held"
  offered       | "Fee offered"
  full_grading  | "Full grading"
  settled       | "Settled"
  paid          | "Paid"
  withdrawn     | "Withdrawn"
}

// The history tells of a deed with `told`, after the name of whoever did it. It leaves out
// pictures, which come by the hundred.
pub table Deed    | verb: Str                 | told: Str {
  commission      | "commission it"           | "commissioned the score"
  withdraw        | "withdraw it"             | "withdrew the commission"
  lock            | "lock the grades"         | "locked their grades, and the sample was drawn"
  finish_sample   | "finish the sample"       | "finished the sample"
  release         | "release the fee"         | "released the fee"
  order_full      | "order a full grading"    | "ordered a full grading"
  accept          | "accept the fee"          | "accepted the scaled fee"
  ask_for_full    | "ask for a full grading"  | "asked for a full grading"
  finish_full     | "finish the full grading" | "finished the full grading"
  record_payment  | "record a payment"        | "recorded the payment"
  amend           | "edit the details"        | "edited the details"
  change_editor   | "change the editor"       | "changed the editor"
  change_pictures | "change the pictures"     | "changed the pictures"
}
