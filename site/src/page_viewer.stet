// One page of a score, with buttons to turn to its neighbors.
import icons { Icon }
import extra/zoomable { Zoomable }

pub view PageViewer(
  score_id: Str,
  page: Int,
  picture: Text?,
  is_first: Bool,
  is_last: Bool,
  on.turn: Int,
) {
  <figure>
    <figcaption class="row">
      <button
        class="ghost icon"
        aria-label="Previous page"
        disabled={is_first}
        on.click={on.turn(-1)}
      >
        <Icon name={icons.chevron_left}/>
      </button>
      <h2 aria-live="polite">"Page {page}"</h2>
      <button class="ghost icon" aria-label="Next page" disabled={is_last} on.click={on.turn(1)}>
        <Icon name={icons.chevron_right}/>
      </button>
    </figcaption>
    if picture is some(version) {
      <div class="picture">
        <Zoomable label="Picture of the page" fills={true} key={page}>
          <img src="/pictures/{score_id}/{page}?version={version}" alt="The music on page {page}"/>
        </Zoomable>
      </div>
    } else {
      <div class="blank-page"><p>"There's no picture of this page, so go by the proofs."</p></div>
    }
  </figure>
}
