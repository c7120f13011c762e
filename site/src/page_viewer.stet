// One page of a score, with buttons to turn to its neighbors.
import icons { Icon }
import extra/zoomable { Zoom, Zoomable }

pub view PageViewer(
  score_id: Str,
  page: Int,
  picture: Text?,
  is_first: Bool,
  is_last: Bool,
  on.turn: Int,
) {
  <figure>
    <figcaption class="row">
      <button
        class="ghost icon"
        aria-label="Previous page"
        disabled={is_first}
        on.click={on.turn(-1)}
      >
        <Icon name={icons.chevron_left}/>
      </button>
      <h2 aria-live="polite">"Page {page}"</h2>
      <button class="ghost icon" aria-label="Next page" disabled={is_last} on.click={on.turn(1)}>
        <Icon name={icons.chevron_right}/>
      </button>
    </figcaption>
    if picture is some(version) {
      <Picture score_id={score_id} page={page} version={version} key={page}/>
    } else {
      <div class="blank-page"><p>"There's no picture of this page, so go by the proofs."</p></div>
    }
  </figure>
}

view Picture(score_id: Str, page: Int, version: Str) {
  var zoom = Zoom()

  // While it's zoomed in, the arrow keys move the picture, and mustn't also turn the page.
  <div
    class="picture"
    on.keydown={
      if @zoom.scale > 1.0 and event.key.starts_with("Arrow") { event.stop_propagation() }
    }
  >
    <Zoomable label="Picture of the page" fills={true} zoom={edit @zoom}>
      <img src="/pictures/{score_id}/{page}?version={version}" alt="The music on page {page}"/>
    </Zoomable>
  </div>
}
