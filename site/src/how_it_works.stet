// The way that a fee is settled, for newcomers.

pub view HowItWorks() {
  <ol class="steps">
    <li>
      <strong>"The engraver grades every page,"</strong>
      " from A for the simplest to E for the most crowded, and locks those grades."
    </li>
    <li>
      <strong>"A few pages are drawn at random,"</strong>
      " once. An editor grades them without seeing the engraver's grades."
    </li>
    <li>
      <strong>"The whole fee is scaled"</strong>
      " by the editor's value for those pages over the engraver's. If the two are further apart than an agreed tolerance, a manager reviews the fee first."
    </li>
    <li>
      <strong>"The engraver accepts, or has every page graded."</strong>
      " A full grading pays the exact sum of the editor's prices, even if that's lower."
    </li>
  </ol>
}
