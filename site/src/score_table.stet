// The scores in a table to sort, search and filter.
import extra/data_table { DataTable, FilterOption, column }
import ../../share/stages { Stage }
import ../../src/overview { ScoreRow }
import ./notation { StageBadge, money }

pub view ScoreTable(scores: List<ScoreRow>) {
  live stages = Stage.all.map(stage => FilterOption { value: stage.name, label: stage.label })
  live columns = [
    column("title", "Score", also_shows: ["composer"]),
    column("engraver", "Engraver", filter: true),
    column("editor", "Editor"),
    column("stage", "Stage", filter: true, options: @stages),
    column("page_count", "Pages", numeric: true),
    column("amount", "Fee", numeric: true, searchable: false),
  ]
  live table = data_table.table(scores, score => score.id, @columns)

  <DataTable table={@table} label="Scores">
    view cell(score, field) {
      match field {
        "title" => <div class="two-lines">
          <a class="row-link" href="/scores/{score.id}">{score.title}</a>
          <small>{score.composer}</small>
        </div>
        "stage" => <StageBadge stage={score.stage}/>
        "amount" => <Amount score={score}/>
        else => "{@table.cell_text(score, field)}"
      }
    }
  </DataTable>
}

view Amount(score: ScoreRow) {
  if score.fee is some(fee) {
    {money(fee, score.currency)}
  } else if score.estimate is some(estimate) {
    <span class="muted">"about {money(estimate, score.currency)}"</span>
  } else {
    "—"
  }
}
