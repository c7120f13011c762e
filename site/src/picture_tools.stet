// How an engraver sends pictures of their pages.
import calls
import icons { Icon }
import page { Files }
import uploads
import ../../src/desk { Mark }
import ../../src/pictures

// Notation programs end each exported page's name with its number, as in "Trio op45-07.png".
fn page_in(file_name: Str) -> Int? {
  stem = file_name.cut_last('.').0
  last = try stem.bytes.find_last_where(byte => byte.is_digit())
  before = stem.bytes[..last].find_last_where(byte => not byte.is_digit()) else -1
  stem[before + 1..last + 1].to_int()
}

expect page_in("Trio op45-07.png") == 7
expect page_in("12.jpg") == 12
expect page_in("Étude 003 (final).png") == 3
expect page_in("cover.jp2") is none

action send(score_id: Text, page_number: Int?, file: File) {
  overlap if running

  _ = await uploads.send(file, group: score_id, () => {
    number = page_number else fail calls.invalid("Its name has no page number.")
    await Server.pictures.add(score_id, number, file)
  })
}

pub fn send_by_name(score_id: Str, files: List<File>) {
  for file in files { send(score_id, page_in(Files.name(file)), file) }
}

const picture_types = "image/png,image/jpeg,image/gif,image/webp"

pub view PictureTools(score_id: Text, mark: Mark) {
  <div class="row picture-tools">
    <uploads.FileButton
      class="small"
      accept={picture_types}
      on.files={send_by_name(score_id, value)}
    >
      <Icon name={icons.images}/>
      "Add pictures"
    </uploads.FileButton>
    <uploads.FileButton
      class="ghost small"
      accept={picture_types}
      multiple={false}
      on.files={for file in value { send(score_id, mark.page, file) }}
    >
      if mark.picture is none { "Add this page's picture" } else { "Replace" }
    </uploads.FileButton>
    if mark.picture is not none {
      <button class="ghost small end" on.click={await Server.pictures.remove(score_id, mark.page)}>
        "Remove picture"
      </button>
    }
  </div>
  <small class="muted wide-only">
    "Choose or drop one picture for each page. The last number in a file's name says which page it is."
  </small>
}
