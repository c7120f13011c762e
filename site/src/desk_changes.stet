// All that the desk sends: grades, pictures, and at last the hand-in. Each change is remembered as
// the grader's own, so that only someone else's makes them look again before they hand in.
import calls
import storage
import uploads
import ../../share/grades { Grade }
import ../../src/desk { Desk, Mark }
import ../../src/pictures { ChoiceStamp }
import ../../src/sampling
import ../../src/score { Remark }
import ../../src/settling

// What the grader knows to be on each score's desk. That's what they last looked at, with their own
// changes since.
var known = Map<Text, List<Mark>>()

// ## Grades

// This doesn't wait, so that the grader can go straight on to the next page.
pub fn grade_page(score_id: Str, page: Int, grade: Grade) {
  remember_grade(score_id, page, page, grade)
  Server.desk.set_grade(score_id, page, page, grade)
}

pub fn grade_run(score_id: Str, first: Int, last: Int, grade: Grade) {
  remember_grade(score_id, first, last, grade)
  await Server.desk.set_grade(score_id, first, last, grade)
}

// A grade is remembered as it's sent, which is the order that grades are saved in.
fn remember_grade(score_id: Str, first: Int, last: Int, grade: Grade) {
  regrade(edit @known.get_or_insert(score_id, []), first, last, grade)
}

// The marks to draw. A grade shows as soon as it's chosen, and goes back if it can't be saved.
pub fn with_unsaved(score_id: Str, take marks: List<Mark>) -> List<Mark> {
  for call in Server.desk.set_grade.pending {
    if call.args.id != score_id { continue }
    regrade(edit marks, call.args.first, call.args.last, call.args.grade)
  }

  marks
}

fn regrade(edit marks: List<Mark>, first: Int, last: Int, grade: Grade) {
  for edit mark in marks {
    if first <= mark.page <= last { mark.grade = grade }
  }
}

// ## Pictures

pub action add_picture(score_id: Text, page: Int, file: File) {
  overlap if running

  choice = stamp_choice()
  _ = await uploads.send(file, group: score_id, () => {
    version = await Server.pictures.add(score_id, page, file, choice: choice)
    remember_picture(score_id, page, choice, version)
  })
}

pub fn remove_picture(score_id: Str, page: Int) {
  choice = stamp_choice()
  await Server.pictures.remove(score_id, page, choice: choice)
  remember_picture(score_id, page, choice, none)
}

// This outlasts a reload, as a picture that's on its way may.
live last_choice = storage.slot(
  "last choice of picture",
  ChoiceStamp { tab: 0, number: 0 },
  area: :session,
  shows_notice: false,
)

// A duplicated tab starts with a copy of the slot, so the numbers also keep up with the clock.
fn stamp_choice() -> ChoiceStamp {
  tab = @last_choice.found?.tab else Random.below(1 << 53)
  choice = ChoiceStamp { tab, number: max(@last_choice.value.number + 1, Clock.now().ms()) }
  @last_choice.set(choice)
  choice
}

// By score and page, the number of the latest choice that the server has accepted.
var accepted_numbers = Map<(Text, Int), Int>()

// A picture is remembered once the server has accepted it. Those replies may come in any order.
fn remember_picture(score_id: Str, page: Int, choice: ChoiceStamp, picture: Text?) {
  if @accepted_numbers.get((score_id, page)) is some(latest) and latest > choice.number { return }
  @accepted_numbers[(score_id, page)] = choice.number
  for edit mark in @known.get_or_insert(score_id, []) {
    if mark.page == page { mark.picture = picture }
  }
}

// ## Handing in

// Declare this in the view that has the button. The grader has looked at the desk when that
// appears, and again whenever a press has been refused for a change.
pub helper handing_in(desk: Desk) {
  pub live is_saving = uploads.is_sending(group: desk.id)
    or not Server.desk.set_grade.pending.is_empty()
    or not Server.pictures.remove.pending.is_empty()

  live known_marks = @known.get(desk.id) else []

  // The desk has what they don't know of, such as someone else's change, or a grade that has gone
  // back. A picture may show before its upload is answered, so this can't be told until then.
  live must_look_again = @known_marks != desk.marks and not uploads.is_sending(group: desk.id)

  // Until they've looked, they vouch for no page. `deciding_on` stops the press if it saw the
  // change come, even one that has since been undone. It misses one that comes with the answer to
  // their own save, but the server takes only a hand-in that vouches for every page.
  live vouched_for: List<Mark> = if @must_look_again { [] } else { @known_marks }
  live decision = calls.deciding_on(@vouched_for)

  var is_looking = true

  // This is a task, since a refusal reaches its handler before the change that caused it is drawn.
  task look {
    run while @is_looking

    @known[desk.id] = desk.marks
    @is_looking = false
  }

  fn send(remark: Remark) {
    match desk.stage {
      :grading => await Server.sampling.lock(desk.id, @decision.seen)
      :sampling => await Server.sampling.finish(desk.id, @decision.seen, remark)
      else => await Server.settling.finish_full(desk.id, @decision.seen, remark)
    }
  }

  pub fn hand_in(remark: Remark) {
    await send(remark) catch e {
      if e.code == "changed_elsewhere" { @is_looking = true }
      fail e
    }
  }
}
