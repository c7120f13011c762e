// Every page of a score at a glance, with whichever grades the reader may see.
import ../../src/scores { PageView, ScoreView }
import ./notation { money }
import ./undrawn { is_drawn_whole }

pub view PageMap(score: ScoreView) {
  live claimed = score.pages.filter_map(page => page.by_engraver)
  live worth = money(@claimed.sum(grade => score.rates.price(grade)), score.rates.currency)

  <div class="stack">
    <hgroup>
      <h2>"Pages"</h2>
      <p class="legend">
        if not @claimed.is_empty() {
          "The engraver's grades add up to {@worth}."
        } else if not score.may_grade or score.stage is :sampling {
          "Only the engraver can see their grades until the sample is finished."
        }
        if score.pages.any(page => page.is_drawn) { " Ringed pages were drawn." }
        if score.is_draw_hidden { " {hidden_draw(score)}" }
        if score.pages.any(page => page.by_editor is not none) {
          " The editor's grade is underneath."
        }
      </p>
    </hgroup>
    <ol class="page-map">
      for page in score.pages { <li><Tile score_id={score.id} page={page}/></li> }
    </ol>
  </div>
}

fn hidden_draw(score: ScoreView) -> Text {
  if is_drawn_whole(score) { return "Every page was drawn." }
  drawn = score.sample_size.with_noun("page was", "pages were")
  "{drawn} drawn. You'll see which once the sample is finished."
}

view Tile(score_id: Str, page: PageView) {
  <a
    href="/scores/{score_id}/pages/{page.number}"
    class="tile grade-{page.by_engraver?.name else "none"}"
    class.drawn={page.is_drawn}
  >
    <small>"{page.number}"</small>
    <b>{page.by_engraver?.letter else ""}</b>
    if page.is_drawn { <span class="sr-only">"drawn"</span> }
    if page.by_editor is some(grade) {
      <span class="sr-only">"editor's grade"</span>
      <i class="grade-{grade.name}">{grade.letter}</i>
    }
  </a>
}
