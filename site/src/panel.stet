// What stands beside the page: the layers and their colors, the buttons and the keys.
import widgets/shortcuts { KeyCaps }
import ./album
import ./color { color_of }
import ./commands { Command, entry_for, run }
import ./contents { Contents }
import ./gallery { Gallery }
import ./game { is_uncovered }
import ./parchment { Layer }
import ./runs
import ./session
import ./sound

pub view Panel() {
  var shows_album = false

  fn close_album() {
    @shows_album = false
    commands.leave_dialog()
  }

  // Here Space presses the button that has the focus, and doesn't make the hare jump.
  <aside class="panel" on.keydown={if event.key == " " { event.stop_propagation() }}>
    <Leaves on.open_album={@shows_album = true}/>
    <section class="layers" aria-labelledby="layers-title">
      <h2 id="layers-title">"Look at one layer"</h2>
      for layer in Layer.all { <LayerButton layer={layer}/> }
    </section>
    <div class="tools">
      <Tool command={:lay_bookmark} disabled={not session.can_bookmark}/>
      <Tool command={:hop_back} disabled={not session.can_hop_back}/>
      <Tool command={:take_back} disabled={not session.can_undo}/>
      <Tool command={:start_afresh}/>
      <Tool command={:guide}/>
      <Tool command={:toggle_sound} aria-pressed={sound.is_on}/>
    </div>
    <Keys/>
  </aside>
  if @shows_album { <Gallery on.close={close_album()}/> }
  if session.shows_contents { <Contents/> }
}

view Leaves(on.open_album) {
  <section aria-labelledby="leaf-title">
    <h2 id="leaf-title">{runs.folio.title}</h2>
    <div class="leaves">
      <button aria-label="Contents" on.click={session.show_contents()}>
        <span class="letter" class.won={album.has_won(runs.folio)}>{runs.folio.letter}</span>
        "Contents"
      </button>
      <button on.click={on.open_album()}>"Album ({album.pictures.size})"</button>
    </div>
  </section>
}

view LayerButton(layer: Layer) {
  live is_gathered = runs.open.shown().gathered.has(layer)
  live is_loose = is_uncovered(runs.open.shown().page, runs.leaf.course, layer)
  live state = if @is_gathered { "gathered" } else if @is_loose { "in sight" } else { "buried" }

  <button
    class="layer"
    id="study-{layer.name}"
    class.gathered={@is_gathered}
    aria-pressed={session.studied == layer}
    on.click={run(:study(layer))}
  >
    <span class="shard" style.color={color_of(layer).paint}></span>
    <span>
      <b>{entry_for(:study(layer)).label}</b>
      <small>"{color_of(layer).title}: {@state}"</small>
    </span>
    <KeyCaps keys={entry_for(:study(layer)).keys}/>
  </button>
}

view Tool(command: Command, ...button) {
  <button aria-label={entry_for(command).label} on.click={run(command)} ...>
    {entry_for(command).label}
    <KeyCaps keys={entry_for(command).keys}/>
  </button>
}

view Keys() {
  <dl class="keys">
    <div><dt><kbd>"←"</kbd><kbd>"→"</kbd></dt><dd>"Run, and climb"</dd></div>
    <div><dt><kbd>"↑"</kbd><kbd>"Space"</kbd></dt><dd>"Jump"</dd></div>
    <div><dt><kbd>"↓"</kbd></dt><dd>"Skid, even in mid-leap"</dd></div>
  </dl>
}
