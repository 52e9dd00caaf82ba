// The photographs that have been opened, shown large.
import browser
import widgets/dialog
import ./air { Kind }
import ./clock { as_time }
import ./game
import ./photos { Caption }

pub view Comparison() {
  <dialog.Dialog class="comparison" aria-label="Photographs" on.close={game.close_photos()}>
    <div class="prints">
      for number, caption in game.captions key number { <Print number={number} caption={caption}/> }
    </div>
    <button type="button" on.click={game.close_photos()}>"Close"</button>
  </dialog.Dialog>
}

view Print(number: Int, caption: Caption) {
  <figure>
    <canvas role="img" aria-label="The bloom" on.mount={game.enlarge_on(number, element)}></canvas>
    <figcaption>
      <b>"{as_time(caption.reading.seconds)}, {caption.reading.milliliters} ml"</b>
      " Fan {on_or_off(caption, :fan)}, lamp {on_or_off(caption, :lamp)}"
    </figcaption>
  </figure>
}

fn on_or_off(caption: Caption, kind: Kind) -> Str {
  if caption.switched_on.has(kind) { "on" } else { "off" }
}
