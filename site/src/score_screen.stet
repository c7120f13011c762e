// One score: where it has got to, what's to be done next, and its terms.
import widgets/relative_time { RelativeTime }
import ../../src/addresses
import ../../src/scores { HistoryLine, ScoreView }
import ../../src/vacancies
import ./comparison { Comparison }
import ./fee_statement { FeeStatement, GapStatement }
import ./identity { Identity }
import ./layout { Shell }
import ./manager_tools { ManagerTools }
import ./next_step { NextStep }
import ./notation { PriceList }
import ./page_map { PageMap }
import ./stage_line { StageLine }

view ScoreScreen(id: Text) at "/scores/{id}" in Shell {
  live score = await Server.scores.one(id)
  live vacancy = await Server.vacancies.on_score(id)
  live engraver_address = await Server.addresses.of_engraver(id)
  live drawn = @score.pages.filter(page => page.is_drawn)
  live disputed =
    @score.pages.filter(page => not page.is_drawn and page.by_editor != page.by_engraver)

  <title>{@score.title}</title>
  <header>
    <hgroup>
      <h1>{@score.title}</h1>
      <p>{@score.composer}</p>
      // This comes before any sentence that has their name, which may look like an address.
      if @engraver_address is some(address) {
        <p class="engraver">"Engraver: " <strong dir="ltr">{address}</strong></p>
      }
    </hgroup>
    <ManagerTools score={@score}/>
  </header>
  <div class="with-aside">
    <div class="stack score-body">
      if @score.stage is not :withdrawn { <StageLine score={@score}/> }
      <NextStep score={@score} vacancy={@vacancy} engraver_address={@engraver_address}/>
      if @score.scaling is some(scaling) {
        <FeeStatement score={@score} scaling={scaling}/>
        if @score.gap is some(gap) and @score.tolerance is some(tolerance) {
          <GapStatement score={@score} scaling={scaling} gap={gap} tolerance={tolerance}/>
        }
        <Comparison id="sample" title="The sample" score={@score} pages={@drawn}/>
      }
      if @score.is_fully_graded {
        <Comparison
          id="others"
          title="Other pages that were graded differently"
          score={@score}
          pages={@disputed}
        />
      }
      <PageMap score={@score}/>
    </div>
    <aside class="stack">
      <Terms score={@score} engraver_address={@engraver_address}/>
      <History lines={@score.history}/>
    </aside>
  </div>
}

view Terms(score: ScoreView, engraver_address: Text?) {
  <div class="stack">
    <h2>"Terms"</h2>
    <dl class="facts terms">
      <div>
        <dt>"Engraver"</dt>
        <dd>
          if engraver_address is some(address) {
            <Identity address={address} name={score.engraver}/>
          } else {
            {score.engraver}
          }
        </dd>
      </div>
      <div><dt>"Editor"</dt><dd>{score.editor}</dd></div>
      <div><dt>"Pages"</dt><dd>{score.page_count.with_commas()}</dd></div>
      <div><dt>"Pages in the sample"</dt><dd>"{score.sample_size}"</dd></div>
      if score.tolerance is some(tolerance) {
        <div><dt>"Tolerance"</dt><dd>"{tolerance}%"</dd></div>
      }
    </dl>
    if score.tolerance is some(tolerance) {
      <p class="muted tolerance">
        "If the gap between the graders is over {tolerance}% and some page wasn't drawn, the fee is held, and a manager may release it or order a full grading, whose exact sum is the fee even if that's lower."
      </p>
    }
  </div>
  <div class="stack">
    <h2>"Price of a page"</h2>
    <PriceList rates={score.rates}/>
  </div>
}

fn told(line: HistoryLine) -> Text {
  recount = line.recount else return line.deed.told
  "changed the page count from {recount.was.with_commas()} to {recount.now.with_commas()}"
}

view History(lines: List<HistoryLine>) {
  <div class="stack">
    <h2>"History"</h2>
    <ol class="history">
      for i, line in lines key i {
        <li>
          <p><strong>{line.who}</strong> " {told(line)}"</p>
          if not line.remark.is_blank() { <blockquote>{line.remark}</blockquote> }
          <RelativeTime class="muted" at={line.at} is_past={true}/>
        </li>
      }
    </ol>
  </div>
}
