import ../market/women { color_of }
import ../rules/tontine { Dye, dye_count }

// A patch of one dye. In a flex box, it takes room in proportion to its `weight`.
pub view Swatch(dye: Dye, weight: Int = 0) {
  color = color_of(dye)

  <i
    class="swatch"
    style.flex-grow={weight}
    style.background-color="rgb({color >> 16} {(color >> 8) & 255} {color & 255})"
  ></i>
}

// The colors that went into a pot.
pub view Strip(mix: [Int]) {
  for dye in 0..dye_count { <Swatch dye={dye} weight={mix[dye]}/> }
}
