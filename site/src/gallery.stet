// The album's dialog, in which a kept page can be looked at, downloaded or thrown away.
import locale
import widgets/dialog
import ./album
import ./frame { Frame }
import ./label { Label }

const unstored_warning = "This browser couldn't keep it, so download it before you leave."

pub view Gallery(on.close) {
  var chosen: Label? = none

  // The picture is looked up each time, since another tab may throw it away.
  live open = album.pictures.first_where(picture => picture.label == @chosen)

  <dialog.Dialog class="gallery" aria-label="Your album" on.close={on.close()}>
    <h2>"Your album"</h2>
    if album.pictures.is_empty() {
      <p>"Nothing here yet. Reach an initial, and the page that you wore through is kept here."</p>
    }
    <ul tabindex="-1">
      for picture in album.pictures key picture.label.key() {
        <li>
          <button
            class="plain"
            aria-label={picture.label.caption()}
            on.click={@chosen = picture.label}
          >
            <img file={picture.file} alt=""/>
            <span>{picture.label.caption()}</span>
          </button>
          if not album.is_stored(picture.label) { <p>{unstored_warning}</p> }
        </li>
      }
    </ul>
    <footer><button autofocus on.click={on.close()}>"Close"</button></footer>
  </dialog.Dialog>
  if @open is some(picture) {
    is_stored = album.is_stored(picture.label)
    <Frame
      picture={picture}
      title={picture.label.caption()}
      detail={if is_stored { locale.date_time(picture.label.made) } else { unstored_warning }}
      on.close={@chosen = none}
    >
      <button on.click={ask_to_discard(picture.label)}>"Throw away"</button>
      <button class="primary" autofocus on.click={@chosen = none}>"Back"</button>
    </Frame>
  }
}

action ask_to_discard(label: Label) {
  skip if running

  question = "Throw this picture away?"
  if await dialog.confirm(question, accept: "Yes, throw it away", is_destructive: true) {
    await album.discard(label)
  }
}
