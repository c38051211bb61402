// A dialog that shows one picture of a worn page, with more buttons beside Download.
import extra/zoomable { Zoomable }
import widgets/dialog
import ./album { Picture }

pub view Frame(picture: Picture, title: Str, detail: Str, children: view(), on.close) {
  <dialog.Dialog class="framed" aria-label={title} on.close={on.close()}>
    <h2>{title}</h2>
    <p>{detail}</p>
    <Zoomable label="The worn page">
      <img file={picture.file} alt="{picture.label.caption()}, with the hare's route dotted on it"/>
    </Zoomable>
    <footer>
      <button on.click={Files.download(picture.file)}>"Download"</button>
      children()
    </footer>
  </dialog.Dialog>
}
