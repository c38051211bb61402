// The book's list of leaves, from which any can be chosen.
import widgets/dialog
import widgets/list_keys
import ./album
import ./book { Folio }
import ./commands
import ./runs
import ./session

fn close(chosen: Folio? = none) {
  session.hide_contents()
  commands.leave_dialog(turning_to: chosen)
}

pub view Contents() {
  <dialog.Dialog class="contents" aria-label="Contents" on.close={close()}>
    <h2>"Contents"</h2>
    <ol>
      for folio in Folio.all { <li><Entry folio={folio}/></li> }
    </ol>
    <footer><button on.click={close()}>"Close"</button></footer>
  </dialog.Dialog>
}

view Entry(folio: Folio) {
  live fewest = album.fewest_skids(folio)
  live is_under_way = runs.is_under_way(folio)

  <button
    id="leaf-{folio.name}"
    class="plain"
    class.won={@fewest is not none}
    aria-current={folio == runs.folio}
    autofocus={folio == runs.folio}
    on.click={close(chosen: folio)}
    on.keydown={move_focus(folio, event)}
  >
    <span class="letter">{folio.letter}</span>
    <span>
      <b>{folio.title}</b>
      <small>
        "Par {folio.par}"
        if @fewest is some(skids) { " · " <em>"won in {skids.with_noun("skid", "skids")}"</em> }
        if @is_under_way { " · " <em>"under way"</em> }
      </small>
    </span>
  </button>
}

fn move_focus(from: Folio, event: KeyEvent) {
  move = list_keys.move_for(event.key, :column) else return
  to = list_keys.item_after(move, Int(from), Folio.all.size, :wrap, _ => true) else return
  event.prevent_default()
  Window.focus("leaf-{Folio.all[to].name}")
}
