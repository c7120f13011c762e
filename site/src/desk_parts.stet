// The controls beside the page on the desk.
import widgets/shortcuts { KeyCaps }
import ../../share/grades { Grade }
import ../../share/rates { Rates }
import ../../src/desk { Desk, Mark }
import ./desk_changes
import ./layout { Field }
import ./notation { GradeMark, Specimen, money }

const double_tap_ms = 500.0

pub view GradePicker(rates: Rates, chosen: Grade?, on.pick: Grade) {
  var tapped_at: F64? = none

  // A press turns the page, so the rest of a double click would grade the next one unseen. Taps
  // aren't always counted as clicks are, so they go by the time.
  fn press(grade: Grade, click: PointerEvent) {
    if click.click_count > 1 { return }
    if click.touch {
      if @tapped_at is some(earlier) and click.time_stamp - earlier < double_tap_ms { return }
      @tapped_at = click.time_stamp
    }

    on.pick(grade)
  }

  <div class="picker" role="group" aria-label="This page's grade">
    for grade in Grade.all {
      <button
        class="plain"
        aria-label={grade.title()}
        aria-pressed={chosen == grade}
        on.click={press(grade, event)}
      >
        <GradeMark grade={grade}/>
        <span class="two-lines">
          <strong>{grade.label}</strong>
          <span class="number muted">" {money(rates.price(grade), rates.currency)}"</span>
          <small>{grade.description}</small>
        </span>
        <Specimen grade={grade}/>
      </button>
    }
    <p class="muted wide-only hint">
      "Press "
      <KeyCaps keys="a"/>
      " to "
      <KeyCaps keys="e"/>
      " to grade, and the arrow keys to turn pages."
    </p>
  </div>
  <dl class="meanings" aria-label="What the grades mean">
    for grade in Grade.all {
      <div><dt><GradeMark grade={grade}/></dt><dd>{grade.description}</dd></div>
    }
  </dl>
}

pub view Tally(desk: Desk, marks: List<Mark>) {
  live given = marks.filter_map(mark => mark.grade)
  live worth = @given.sum(grade => desk.rates.price(grade))

  <div class="tally">
    <p>"{@given.size} of {marks.size} graded"</p>
    <p class="number">"Worth {money(@worth, desk.rates.currency)}"</p>
    <progress aria-label="Pages graded" value={@given.size} max={marks.size}></progress>
  </div>
}

pub view PageStrip(marks: List<Mark>, position: Size, on.pick: Size) {
  <div class="page-map strip" role="group" aria-label="Pages">
    for index, mark in marks key mark.page {
      <button
        class="plain tile grade-{mark.grade?.name else "none"}"
        aria-label="Page {mark.page}, {mark.grade?.label else "not graded"}"
        aria-current={if index == position { "true" }}
        on.click={on.pick(index)}
      >
        <small>"{mark.page}"</small>
        <b>{mark.grade?.letter else ""}</b>
      </button>
    }
  </div>
}

// Whole movements are often alike from page to page.
pub view RangeForm(id: Text) {
  <details>
    <summary>"Grade a run of pages"</summary>
    <form
      class="range"
      on.submit={
        await desk_changes.grade_run(id, form)
        form.reset()
      }
    >
      <Field label="From page" name="first" inputmode="numeric" required/>
      <Field label="To page" name="last" inputmode="numeric" required/>
      <label>
        "Grade"
        <select name="grade" value="moderate">
          for grade in Grade.all { <option value={grade.name}>{grade.title()}</option> }
        </select>
      </label>
      <button>"Apply"</button>
    </form>
  </details>
}
