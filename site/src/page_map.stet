// Every page of a score at a glance, with whichever grades the reader may see.
import ../../src/scores { PageView, ScoreView }

pub view PageMap(score: ScoreView) {
  <div class="stack">
    <hgroup>
      <h2>"Pages"</h2>
      <p>
        if score.pages.any(page => page.by_engraver is not none) {
          "The letters are the engraver's grades. "
        } else {
          "The engraver's grades are sealed until the sample is finished. "
        }
        if score.pages.any(page => page.is_drawn) { "Ringed pages were drawn for the sample." }
      </p>
    </hgroup>
    <ol class="page-map">
      for page in score.pages { <Tile page={page}/> }
    </ol>
  </div>
}

view Tile(page: PageView) {
  <li class="tile grade-{page.by_engraver?.name else "none"}" class.drawn={page.is_drawn}>
    <small>"{page.number}"</small>
    <b>{page.by_engraver?.letter else ""}</b>
    if page.is_drawn { <span class="sr-only">"drawn"</span> }
  </li>
}
