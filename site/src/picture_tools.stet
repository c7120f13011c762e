// How an engraver chooses pictures of their pages.
import calls
import icons { Icon }
import page { Files }
import uploads
import ../../src/desk { Mark }
import ./desk_changes

// Notation programs end each exported page's name with its number, as in "Trio op45-07.png".
fn page_in(file_name: Str) -> Int? {
  stem = file_name.cut_last('.').0
  last = try stem.bytes.find_last_where(byte => byte.is_digit())
  before = stem.bytes[..last].find_last_where(byte => not byte.is_digit()) else -1
  stem[before + 1..last + 1].to_int()
}

expect page_in("Trio op45-07.png") == 7
expect page_in("12.jpg") == 12
expect page_in("Étude 003 (final).png") == 3
expect page_in("cover.jp2") is none

// Lists a file among those that have failed, without sending it.
action refuse(score_id: Text, file: File, reason: Text) {
  overlap if running

  _ = await uploads.send<()>(file, group: score_id, () => fail calls.invalid(reason))
}

// Files that are chosen together have no order, so none of them is the last for its page.
pub fn send_by_name(score_id: Str, files: List<File>) {
  var by_page = Map<Int, List<File>>()
  for file in files {
    if page_in(Files.name(file)) is some(number) {
      by_page.get_or_insert(number, []).push(file)
    } else {
      refuse(score_id, file, "Its name has no page number.")
    }
  }

  for number, rivals in by_page {
    if rivals is [only] {
      desk_changes.add_picture(score_id, number, only)
    } else {
      for file in rivals { refuse(score_id, file, why_unsent(number, rivals)) }
    }
  }
}

fn why_unsent(page_number: Int, rivals: [File]) -> Text {
  [one, other] = rivals
    else return "It's one of {rivals.size} files for page {page_number}, so none of them was sent."
  "{Files.name(one)} and {Files.name(other)} are both for page {page_number}, so neither was sent."
}

const picture_types = "image/png,image/jpeg,image/gif,image/webp"

pub view PictureTools(score_id: Text, mark: Mark) {
  <div class="row picture-tools">
    <uploads.FileButton
      class="small"
      accept={picture_types}
      on.files={send_by_name(score_id, value)}
    >
      <Icon name={icons.images}/>
      "Add pictures"
    </uploads.FileButton>
    <uploads.FileButton
      class="ghost small"
      accept={picture_types}
      multiple={false}
      on.files={for file in value { desk_changes.add_picture(score_id, mark.page, file) }}
    >
      if mark.picture is none { "Add this page's picture" } else { "Replace" }
    </uploads.FileButton>
    if mark.picture is not none {
      <button
        class="ghost small end"
        on.click={await desk_changes.remove_picture(score_id, mark.page)}
      >
        "Remove picture"
      </button>
    }
  </div>
  <small class="muted wide-only">
    "Choose or drop one picture for each page. The last number in a file's name says which page it is."
  </small>
}
