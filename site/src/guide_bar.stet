// What lies at the foot of the page while the guide plays: the keys that it holds, and the way
// back.
import ./commands { entry_for, run }
import ./runs
import ./solutions { Key }

table cap_of(key: Key) -> Str {
  :left  => "←"
  :right => "→"
  :up    => "↑"
  :down  => "↓"
}

pub view GuideBar() {
  live held: List<Key> = runs.open.guide?.keys() else []
  live names = if @held.is_empty() { "no key" } else { @held.map(key => key.name).join(" and ") }

  // Here Space presses the button, and doesn't make the hare jump.
  <div class="guide-bar" on.keydown={if event.key == " " { event.stop_propagation() }}>
    <span class="guide-keys" role="img" aria-label="The guide holds {@names}">
      for key in Key.all { <kbd class.held={@held.has(key)}>{cap_of(key)}</kbd> }
    </span>
    <button on.click={run(:return_to_hare)}>{entry_for(:return_to_hare).label}</button>
  </div>
}
