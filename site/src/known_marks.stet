// What a grader knows to be on their desk, which is what they last looked at, with their own
// changes since. `calls.deciding_on` can't work that out alone. It takes a picture that shows
// before its upload is answered for someone else's change, and whatever comes with that answer for
// their own.
import uploads
import ../../share/grades { Grade }
import ../../src/desk { Desk, Mark }
import ../../src/pictures { Choice }

var known = Map<Text, List<Mark>>()           // by score
var choice_numbers = Map<(Text, Int), Int>()  // by score and page

pub fn look_at(desk: Desk) { @known[desk.id] = desk.marks }

// Call this as the grade is sent, which is the order that grades are saved in.
pub fn note_grade(score_id: Str, first: Int, last: Int, grade: Grade) {
  for edit mark in @known.get_or_insert(score_id, []) {
    if first <= mark.page <= last { mark.grade = grade }
  }
}

// Call this once the server has accepted a choice. Its replies may come in any order.
pub fn note_picture(score_id: Str, page: Int, choice: Choice, picture: Text?) {
  if @choice_numbers.get((score_id, page)) is some(latest) and latest > choice.number { return }
  @choice_numbers[(score_id, page)] = choice.number
  for edit mark in @known.get_or_insert(score_id, []) {
    if mark.page == page { mark.picture = picture }
  }
}

// The marks to hand in. While the desk shows others there are none, which the server refuses. That
// can't be told until the pictures have been sent.
pub fn to_hand_in(desk: Desk) -> List<Mark> {
  marks = @known.get(desk.id) else return []
  if marks == desk.marks or uploads.is_sending(group: desk.id) { marks } else { [] }
}
