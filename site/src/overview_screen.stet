// The first screen, which lists the scores that someone has a part in.
import icons { Icon }
import extra/data_table { DataTable, FilterOption, column }
import ../../share/stages { Stage }
import ../../src/account
import ../../src/overview { ScoreRow }
import ./layout { Shell }
import ./notation { StageBadge }

view OverviewScreen() at "/" in Shell {
  live scores = await Server.overview.scores()
  live me = await Server.account.me()

  <title>"Scores"</title>
  <header>
    <h1>"Scores"</h1>
    if @me.is_manager {
      <a class="button primary" href="/commission"><Icon name={icons.plus}/>"Commission a score"</a>
    }
  </header>
  if @scores.is_empty() {
    <div class="empty">
      <h2>"No scores yet"</h2>
      if @me.is_manager {
        <p>"Check the rate card, invite an engraver, and then commission the first."</p>
      } else {
        <p>"When a manager gives you a score to engrave or to check, it appears here."</p>
      }
    </div>
  } else {
    <ScoreTable scores={@scores}/>
  }
}

view ScoreTable(scores: List<ScoreRow>) {
  live stages = Stage.all.map(stage => FilterOption { value: stage.name, label: stage.label })
  live columns = [
    column("title", "Score", also_shows: ["composer"]),
    column("engraver", "Engraver"),
    column("editor", "Editor"),
    column("page_count", "Pages", numeric: true),
    column("stage", "Stage", filter: true, options: @stages),
  ]
  live table = data_table.table(scores, score => score.id, @columns)

  <DataTable table={@table} label="Scores">
    view cell(score, field) {
      match field {
        "title" => <div class="two-lines">
          <a class="row-link" href="/scores/{score.id}">{score.title}</a>
          <small>{score.composer}</small>
        </div>
        "stage" => <StageBadge stage={score.stage}/>
        else => "{@table.cell_text(score, field)}"
      }
    }
  </DataTable>
}
