// The dyes' colors, for the parts of the page that aren't on the canvas.
import ./rules/water { Dye }
import ./scene/dyes

pub view Swatch(shown: [Dye]) {
  <span class="swatch" aria-hidden="true">
    for dye in shown {
      hex = dyes.hex_of(dye)
      <span style.background-color="rgb({hex >> 16} {(hex >> 8) & 255} {hex & 255})"></span>
    }
  </span>
}
