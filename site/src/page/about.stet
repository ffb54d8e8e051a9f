// A few words on what the viewer is looking at.
import icons { Icon }
import ../rules/ledger { coin_count }
import ../rules/tontine { share }
import ./presses

pub view About() {
  var is_open = false

  <button class="icon" aria-label="About this market" on.click={@is_open = true}>
    <Icon name={icons.info}/>
  </button>
  if @is_open {
    <presses.Dialog class="about" aria-label="The savings circle" on.close={@is_open = false}>
      // Otherwise the button would get the focus, and a short window would scroll down to it.
      <h2 tabindex="-1" autofocus>"The savings circle"</h2>
      <p>
        "Twelve traders in an imagined Bamako market keep a tontine. Each week they meet under the "
        "mango trees, each puts {share} coins in a calabash, and one of them takes it all. After "
        "twelve weeks, each has had back just what she put in, and has had it all at once."
      </p>
      <p>
        "Every speck of light is one of the market's {coin_count.with_commas()} coins. A coin has the color of "
        "the woman who last took it in a pot. Traders sort their takings on their mats, and the "
        "colors slowly soak into the ground."
      </p>
      <p>
        "The book has every pot and swap. Choose a pot there, or by its strip at the top right, to "
        "light up just its coins."
      </p>
      <p>
        "Drag or use the arrow keys to move. Scroll, pinch or press + and − to zoom. Escape lets go "
        "of a woman, a coin or a pot. Try 10× to watch the cloth being woven."
      </p>
      <button class="primary" on.click={@is_open = false}>"Back to the market"</button>
    </presses.Dialog>
  }
}
