// The desk, where an engraver or an editor goes through pages and grades each.
import uploads
import widgets/shortcuts { Command }
import ../../share/grades { Grade }
import ../../src/desk
import ./desk_changes { grade_page, with_unsaved }
import ./desk_parts { GradePicker, PageStrip, RangeForm, Tally }
import ./hand_in { HandIn, round_at }
import ./layout { BackLink, Shell }
import ./page_viewer { PageViewer }
import ./picture_tools { PictureTools, send_by_name }

type Key = give(Grade) | previous | next

fn key_commands() -> List<Command<Key>> {
  var commands: List<Command<Key>> = [
    Command { id: Key.previous, label: "Previous page", keys: "left" },
    Command { id: Key.next, label: "Next page", keys: "right" },
  ]

  for grade in Grade.all {
    commands.push(Command {
      id: :give(grade),
      label: grade.label,
      keys: grade.letter.lower_ascii(),
    })

    commands.push(Command { id: :give(grade), label: grade.label, keys: "{Int(grade) + 1}" })
  }

  commands
}

view DeskScreen(id: Text) at "/scores/{id}/desk" in Shell {
  live desk = await Server.desk.open(id)
  live marks = with_unsaved(id, @desk.marks)
  var chosen = @desk.marks.find_where(mark => mark.grade is none) else 0
  live position = max(0, min(@chosen, @marks.size - 1))
  var listener = shortcuts.Listener()

  // After the last page, this goes back for any that were skipped.
  fn give(grade: Grade) {
    page = @marks.get(@position)?.page else return
    grade_page(id, page, grade)
    is_last = @position + 1 == @marks.size
    skipped = @marks.find_where(mark => mark.grade is none and mark.page != page)
    @chosen = if is_last { skipped else @position } else { @position + 1 }
  }

  fn turn(step: Int) { @chosen = max(0, min(@position + step, @marks.size - 1)) }

  fn press(key: KeyEvent) {
    command = @listener.press(key, key_commands()) else return
    match command {
      // A key that's held a moment too long mustn't grade the next pages unseen.
      :give(grade) => if not key.repeat { give(grade) }
      :previous => turn(-1)
      :next => turn(1)
    }
  }

  <div class="stack" on.keydown={press(event)}>
    <title>"Grading {@desk.title}"</title>
    <header class="row">
      <hgroup>
        <BackLink href="/scores/{id}">{@desk.title}</BackLink>
        <h1>
          if @marks.is_empty() { "The desk" } else { {round_at(@desk.stage).heading} }
        </h1>
      </hgroup>
      if not @marks.is_empty() { <HandIn desk={@desk}/> }
    </header>
    if @marks.get(@position) is some(mark) {
      <div class="desk">
        <uploads.DropZone
          class="stack easel"
          on.files={if @desk.stage is :grading { send_by_name(id, value) }}
        >
          <uploads.UploadList class="upload-queue" group={id}/>
          <PageViewer
            score_id={id}
            page={mark.page}
            picture={mark.picture}
            is_first={@position == 0}
            is_last={@position + 1 == @marks.size}
            on.turn={turn(value)}
          />
          if @desk.stage is :grading { <PictureTools score_id={id} mark={mark}/> }
        </uploads.DropZone>
        <div class="stack">
          <GradePicker rates={@desk.rates} chosen={mark.grade} on.pick={give(value)}/>
          <Tally desk={@desk} marks={@marks}/>
          <RangeForm id={id}/>
          <PageStrip marks={@marks} position={@position} on.pick={@chosen = value}/>
        </div>
      </div>
    } else {
      <div class="empty">
        <h2>"There's nothing for you to grade here"</h2>
        <p>{@desk.summary}</p>
      </div>
    }
  </div>
}
