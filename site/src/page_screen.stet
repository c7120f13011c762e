// One page of a score, for a closer look at what its grades were given for.
import router
import ../../share/grades { Grade }
import ../../share/rates { Rates }
import ../../src/scores
import ./layout { BackLink, Shell }
import ./notation { Verdict }
import ./page_viewer { PageViewer }

view PageScreen(id: Text, number: Int) at "/scores/{id}/pages/{number}" in Shell {
  live score = await Server.scores.one(id)

  <title>"{@score.title}, page {number}"</title>
  <BackLink href="/scores/{id}">{@score.title}</BackLink>
  if @score.pages.first_where(it => it.number == number) is some(page) {
    <div class="with-aside">
      <PageViewer
        score_id={id}
        page={number}
        picture={page.picture}
        is_first={number == 1}
        is_last={number == @score.page_count}
        on.turn={router.replace("/scores/{id}/pages/{number + value}")}
      />
      <aside class="stack">
        <h1>"Page {number} of {@score.page_count}"</h1>
        if page.is_drawn { <p>"This page was drawn for the sample."</p> }
        <dl class="facts">
          <GradeBy grader="Engraver" grade={page.by_engraver} rates={@score.rates}/>
          <GradeBy grader="Editor" grade={page.by_editor} rates={@score.rates}/>
        </dl>
      </aside>
    </div>
  } else {
    <h1>"This score has no page {number}."</h1>
  }
}

view GradeBy(grader: Str, grade: Grade?, rates: Rates) {
  <div>
    <dt>{grader}</dt>
    <dd>
      if grade is some(given) { <Verdict grade={given} rates={rates}/> } else { "—" }
    </dd>
  </div>
}
