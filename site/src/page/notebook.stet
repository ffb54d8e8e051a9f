// The circle's book, as a notebook that opens over the market.
import icons { Icon }
import extra/data_table/pagination
import widgets/dialog
import ../book { Line, purchase_told }
import ../market/women { name_of }
import ../story { mix_told, swap_told }
import ./stage
import ./swatch { Strip, Swatch }

// The round that it's open at. Only the reader changes this.
var round: Size? = none

pub live is_open = @round is not none

pub view Notebook() {
  <button class="book-button" on.click={@round = stage.book.rounds()}>
    <Icon name={icons.notebook_text}/>
    "The book"
  </button>
  if @round is some(round) {
    <dialog.Dialog class="book light" aria-label="The book" on.close={@round = none}>
      <header>
        <pagination.Pagination
          label="Rounds"
          page={round}
          page_count={stage.book.rounds()}
          on.change={turn_to(value)}
        />
        <button class="ghost icon" aria-label="Close the book" on.click={@round = none}>
          <Icon name={icons.x}/>
        </button>
      </header>
      <RoundPage round={round}/>
      <footer>
        <p class="foot">{stage.book.foot(round)}</p>
        <p class="brass">{stage.book.brass_told()}</p>
      </footer>
    </dialog.Dialog>
  }
}

fn turn_to(round: Size) {
  @round = round
  Window.scroll("leaf", 0, 0)
}

view RoundPage(round: Size) {
  <Leaf title="Round {round}">
    <ol>
      for line in stage.book.lines_in(round) {
        <Entry line={line}>
          for k, swap in stage.book.swaps_under(line.week) key k {
            <p class="swap">{swap_told(swap)}</p>
          }
        </Entry>
      }
    </ol>
  </Leaf>
}

// It takes the focus, so that the keys scroll it.
view Leaf(title: Str, children: view()) {
  <section id="leaf" class="leaf" aria-label={title} tabindex="0" autofocus>
    <div class="ruled">
      <h2>{title}</h2>
      children()
    </div>
  </section>
}

// `children` come between who has the pot and what she bought with it.
view Entry(line: Line, children: view()) {
  <li class="entry">
    <span class="week">"Week {line.week}"</span>
    <div class="head">
      <span class="who"><Swatch dye={line.member}/>{name_of(line.member)}</span>
      if line.pot is some(pot) {
        <span class="taken">
          <span class="strip" role="img" aria-label={mix_told(line.week, pot.mix)}>
            <Strip mix={pot.mix}/>
          </span>
          <span class="coins">{pot.coins_told()}</span>
        </span>
      } else {
        <span class="due">"due"</span>
      }
    </div>
    children()
    if line.pot?.receipt is some(receipt) { <p class="purchase">{purchase_told(receipt)}</p> }
  </li>
}
