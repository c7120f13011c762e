// The two graders' verdicts on some pages, side by side.
import fields
import extra/data_table { column }
import ../../share/grades { Grade }
import ../../share/rates { Cents, Rates }
import ../../src/scores { PageView, ScoreView }
import ./notation { Verdict, signed_money }

data Row { page: Int, by_engraver: Grade, by_editor: Grade, difference: Cents }

Row is fields.Fields

fn row(page: PageView, rates: Rates) -> Row? {
  (by_engraver, by_editor) = (try page.by_engraver, try page.by_editor)
  Row {
    page: page.number,
    by_engraver,
    by_editor,
    difference: rates.price(by_editor) - rates.price(by_engraver),
  }
}

pub view Comparison(title: Str, score: ScoreView, pages: List<PageView>, ...div) {
  live rates = score.rates
  live rows = pages.filter_map(page => row(page, @rates))
  live columns = [
    column("page", "Page", sortable: false),
    column("by_engraver", "Engraver"),
    column("by_editor", "Editor"),
    column("difference", "Difference", numeric: true),
  ]
  live table = data_table.table(@rows, it => "{it.page}", @columns)

  <div class="stack comparison" ...>
    <h2>{title}</h2>
    <data_table.Table
      table={@table}
      label={title}
      cards={false}
      empty="The two agree on all of them."
    >
      view cell(shown, field) {
        match field {
          "page" => <a href="/scores/{score.id}/pages/{shown.page}">"Page {shown.page}"</a>
          "by_engraver" => <Verdict grade={shown.by_engraver} rates={@rates}/>
          "by_editor" => <Verdict grade={shown.by_editor} rates={@rates}/>
          _ if shown.difference == 0 => <span class="muted">"Agreed"</span>
          else => <span class={if shown.difference > 0 { "success" } else { "danger" }}>
            {signed_money(shown.difference, @rates.currency)}
          </span>
        }
      }
    </data_table.Table>
    if @table.page_count > 1 { <data_table.Footer table={@table}/> }
  </div>
}
