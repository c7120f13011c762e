// The page that's being graded.
import icons { Icon }
import ../../src/desk { Mark }

pub view PageViewer(mark: Mark, position: Size, count: Size, on.turn: Int) {
  <figure>
    <figcaption class="row">
      <button
        class="ghost icon"
        aria-label="Previous page"
        disabled={position == 0}
        on.click={on.turn(-1)}
      >
        <Icon name={icons.chevron_left}/>
      </button>
      <h2 aria-live="polite">"Page {mark.page}"</h2>
      <button
        class="ghost icon"
        aria-label="Next page"
        disabled={position + 1 == count}
        on.click={on.turn(1)}
      >
        <Icon name={icons.chevron_right}/>
      </button>
    </figcaption>
    <div class="blank-page">
      <p>"Grade page {mark.page} from your proofs."</p>
    </div>
  </figure>
}
