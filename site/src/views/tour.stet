// A tour visits each place that cites one source, in both the essay and the preview.
import browser
import icons { Icon }
import ../desk
import ../rules/search { byline }

var toured_key: Text? = none
var steps_taken = 0

pub live places = if @toured_key is some(key) and desk.shelf.has(key) {
  desk.places_citing(key)
} else {
  []
}

live stop = @steps_taken.floor_mod(max(@places.size, 1))
pub live current_place = @places.get(@stop)

pub fn is_touring(key: Str) -> Bool { @toured_key == key }

// Begins a tour, or goes on with it if it's of the same source.
pub fn visit(key: Str) {
  @steps_taken = if is_touring(key) { @stop + 1 } else { 0 }
  @toured_key = key
  show_place()
  Window.focus("next-place")
}

pub fn end() { @toured_key = none }

fn step(by: Int) {
  @steps_taken = @stop + by
  show_place()
}

fn show_place() {
  place = @current_place else return
  center("typed-{place}")
  center("place-{place}")
}

fn return_to_entry() {
  key = @toured_key.take() else return
  center("entry-{key}")
  Window.focus("entry-{key}")
}

fn center(id: Str) {
  if document.get_element_by_id(id) is some(found) { found.scroll_into_view(block: :center) }
}

pub view TourBar() {
  entry = desk.listed.entry(@toured_key else return) else return

  <nav aria-label="Places that cite this source" on.keydown.escape={return_to_entry()}>
    <p role="status">
      <strong>{byline(entry.work.source)}</strong> " " <span>"{@stop + 1} of {@places.size}"</span>
    </p>
    <button class="ghost icon" aria-label="Previous place" on.click={step(-1)}>
      <Icon name={icons.chevron_up}/>
    </button>
    <button id="next-place" class="ghost icon" aria-label="Next place" on.click={step(1)}>
      <Icon name={icons.chevron_down}/>
    </button>
    <button on.click={return_to_entry()}>"Done"</button>
  </nav>
}
