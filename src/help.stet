// The keys, and what the pictures mean.
import extra/term_ui as ui

pub const main_keys =
  "←→ step  space play  n p problem  + - zoom  x section  r reload  ? help  q quit"

const page = """
  ← → or ↑ ↓   step back or forward by one move
  Home End     go to the start or the end
  space        play or pause, with [ slower and ] faster
  n p          jump to the next or the previous problem
  k            accept this heavy pass (✓), or take that back
  + - 0        zoom in, zoom out, or fit it all
  w a s d      pan, once you've zoomed in
  x            turn the section to run along X or Y
  r            read the file again, after you've edited it
  q            quit

  C clamp strike   R rapid in metal   G gouge   H heavy pass

  Green is what the current move has cut. In the section, light
  gray is the part and dark gray is waste. Its height has its
  own scale.

  Gouges and clamp strikes are found to 0.001 mm, or in G-code
  to 0.01 mm. Heavy passes and rapids are judged on the XY grid,
  which can miss a sliver that's thinner than its resolution.
  """

pub fn show(edit is_open: Bool) {
  ui.dialog("help", "Help (Esc closes it)", width: :fixed(66), () => {
    ui.text(page)
    if ui.is_pressed(:escape) or ui.is_pressed(:char('?')) { is_open = false }
    if ui.is_pressed(:char('q')) { ui.quit() }
  })
}
