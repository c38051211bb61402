// What stands beside the page: the layers and their pieces, and the keys.
import ./game { is_uncovered }
import ./parchment { Layer }
import ./pigment { pigment_of }
import ./session

table layer_title(layer: Layer) -> Str {
  :newest => "Black lines"
  :middle => "Red columns"
  :oldest => "Blue diagrams"
}

pub view Layers() {
  <ul class="layers" aria-label="The three layers">
    for layer in Layer.all { <li><LayerRow layer={layer}/></li> }
  </ul>
}

view LayerRow(layer: Layer) {
  live is_gathered = session.game.gathered.has(layer)
  live is_loose = is_uncovered(session.game.page, session.game.course, layer)
  live state = if @is_gathered { "gathered" } else if @is_loose { "in sight" } else { "buried" }

  <div class="layer" class.gathered={@is_gathered}>
    <span class="shard" style.color={pigment_of(layer).color}></span>
    <span>
      <b>{layer_title(layer)}</b>
      <small>"{pigment_of(layer).title}: {@state}"</small>
    </span>
  </div>
}

pub view Keys() {
  <dl class="keys">
    <div><dt><kbd>"←"</kbd><kbd>"→"</kbd></dt><dd>"Run, and climb"</dd></div>
    <div><dt><kbd>"↑"</kbd><kbd>"Space"</kbd></dt><dd>"Jump"</dd></div>
    <div><dt><kbd>"↓"</kbd></dt><dd>"Skid, even in mid-leap"</dd></div>
  </dl>
}
