// Helpers for sending pictures, by a call or from the desk.
import calls { ExportCall }
import codec
import random { Rng }
import test_tabs { BrowserTab, css }
import server/scenarios { TestClient }
import ./pictures { ChoiceStamp }

// A picture of one pixel.
pub fn png() -> List<u8> {
  codec.from_base64(
    "iVBORw0KGgoAAAANSUhEUgAAAAEAAAABCAYAAAAfFcSJAAAADUlEQVR42mP8/5+hHgAHggJ/PchI7wAAAABJRU5ErkJggg=="
  ) else never
}

// Each picture ends with its own name, so that a test can tell which one a page has.
pub fn picture_named(name: Str) -> List<u8> { concat([png(), name]) }

pub fn picture_on(reader: TestClient, id: Str, page: Int) -> Text {
  reply = reader.get("/pictures/{id}/{page}")
  if reply.status() == 404 { return "none" }
  reply.bytes()[png().size..].utf8_lossy()
}

pub fn adding_picture(
  id: Str,
  page: Int,
  bytes: List<u8> = png(),
  choice: ChoiceStamp? = none,
) -> ExportCall<Text> {
  Server.pictures.add(
    id,
    page,
    calls.Upload { client_file_name: "page.png", client_content_type: "image/png", bytes },
    choice: choice,
  )
}

// Chooses a file for the page that's on show, or by "Add pictures". It's a picture if its name says
// so.
pub fn choose(tab: BrowserTab, name: Str, is_by_name: Bool = false) {
  tab.add_file(
    name,
    "image/png",
    if name.ends_with(".png") { picture_named(name) } else { concat([name]) },
  )
  tab.type(css("[type=file]{if is_by_name { "[multiple]" } else { ":not([multiple])" }}"), name)
}

pub fn drop(tab: BrowserTab, names: [Str]) {
  for name in names { tab.add_file(name, "image/png", picture_named(name)) }
  tab.drop_files(css("figure h2"), names)
}

// Makes the tab's next write late, or loses it or its reply.
pub fn trouble(tab: BrowserTab, edit rng: Rng) {
  delay = Duration.from_ms(rng.between(500, 9_000))
  match rng.below(6) {
    0 => tab.set_network(:lost_request(1), optional: true)
    1 => tab.set_network(:lost_reply(1), optional: true)
    2 => tab.set_network(:late_reply(delay), optional: true)
    3 => {}
    else => tab.set_network(:late_request(delay), optional: true)
  }
}
