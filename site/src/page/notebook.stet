// The circle's book, as a notebook that opens over the market.
import icons { Icon }
import extra/data_table/pagination
import ../book { Line }
import ../market/ambitions { ambition, got_there }
import ../market/women { Woman, name_of }
import ../rules/rota { Member }
import ../story { mix_told, purchase_told, swap_told }
import ./presses
import ./stage
import ./swatch { Strip, Swatch }

// A woman's page leads back to `round`.
data Bookmark { round: Size, woman: Member? }

// Where it's open. Only the reader changes this.
var bookmark: Bookmark? = none

pub live is_open = @bookmark is not none

// Opens it at her page, or else at the dateline's round.
pub fn open(woman: Member?) { @bookmark = Bookmark { round: stage.book.rounds(), woman } }

fn turn_to(round: Size, woman: Member? = none) {
  @bookmark = Bookmark { round, woman }
  Window.scroll("leaf", 0, 0)
}

fn choose_pot(week: Int) {
  @bookmark = none
  stage.send(:choose_pot(week))
}

pub view Notebook() {
  <button class="book-button" on.click={open(none)}>
    <Icon name={icons.notebook_text}/>
    "The book"
  </button>
  if @bookmark is some(Bookmark { round, woman }) {
    <presses.Dialog class="book light" aria-label="The book" on.close={@bookmark = none}>
      <header>
        if woman is none {
          <pagination.Pagination
            label="Rounds"
            page={round}
            page_count={stage.book.rounds()}
            on.change={turn_to(value)}
          />
        } else {
          <button class="ghost" on.click={turn_to(round)}>
            <Icon name={icons.chevron_left}/>
            "Round {round}"
          </button>
        }
        <button class="ghost icon" aria-label="Close the book" on.click={@bookmark = none}>
          <Icon name={icons.x}/>
        </button>
      </header>
      if woman is some(member) { <WomanPage member={member}/> } else { <RoundPage round={round}/> }
      <footer>
        if woman is none { <p class="foot">{stage.book.foot(round)}</p> }
        <p class="brass">{stage.book.brass_told()}</p>
      </footer>
    </presses.Dialog>
  }
}

view RoundPage(round: Size) {
  <Leaf title="Round {round}">
    <ol>
      for line in stage.book.lines_in(round) {
        <li class="entry">
          <Head line={line}>
            <button
              class="plain"
              aria-label="{name_of(line.member)}'s page"
              on.click={turn_to(round, woman: line.member)}
            >
              {name_of(line.member)}
            </button>
          </Head>
          for k, entry in stage.book.swaps_under(line.week) key k {
            <p class="swap">{swap_told(entry)}</p>
          }
          <Purchase line={line}/>
        </li>
      }
    </ol>
  </Leaf>
}

view WomanPage(member: Member) {
  live steps = stage.book.steps_of(member)
  live pots = stage.book.pots_of(member)
  live swaps = stage.book.swaps_of(member)

  <Leaf title={name_of(member)}>
    <p class="ambition">{ambition(Woman.of(member))}</p>
    <h3>"Her three steps"</h3>
    <ol class="steps">
      for k, step in @steps key k {
        <li class="entry">
          if step.paid_in_week is some(week) {
            <span class="week">"Week {week}"</span>
            <p>"She {step.deed}."</p>
          } else {
            <p class="due">"Still to come: she {step.deed}."</p>
          }
        </li>
      }
    </ol>
    if @steps.all(step => step.paid_in_week is not none) { <p class="arrival">{got_there}</p> }
    <h3>"Her pots"</h3>
    if @pots.is_empty() { <p class="due">"Her first is still to come."</p> }
    <ol class="her-pots">
      for line in @pots {
        <li class="entry"><Head line={line}>{name_of(member)}</Head><Purchase line={line}/></li>
      }
    </ol>
    <h3>"Her swaps"</h3>
    if @swaps.is_empty() { <p class="due">"She has had none so far."</p> }
    <ol class="her-swaps">
      for k, entry in @swaps key k {
        <li class="entry">
          <span class="week">"Week {entry.swap().week}"</span>
          <p class="swap">{swap_told(entry)}</p>
        </li>
      }
    </ol>
  </Leaf>
}

// It takes the focus, so that the keys scroll it.
view Leaf(title: Str, children: view()) {
  <section id="leaf" class="leaf" aria-label={title} tabindex="0" autofocus>
    <div class="ruled">
      <h2>{title}</h2>
      children()
    </div>
  </section>
}

// `children` give the woman's name.
view Head(line: Line, children: view()) {
  <span class="week">"Week {line.week}"</span>
  <div class="head">
    <span class="who"><Swatch dye={line.member}/>children()</span>
    if line.pot is some(pot) {
      <span class="taken">
        <span class="strip" role="img" aria-label={mix_told(line.week, pot.mix)}>
          <Strip mix={pot.mix}/>
        </span>
        <span class="coins">{pot.coins_told()}</span>
        <button
          class="plain"
          aria-label="Light up week {line.week}'s pot"
          on.click={choose_pot(line.week)}
        >
          <Icon name={icons.sparkles}/>
          <span class="wide-only">"Light up"</span>
        </button>
      </span>
    } else {
      <span class="due">"due"</span>
    }
  </div>
}

view Purchase(line: Line) {
  if line.pot?.receipt is some(receipt) { <p class="purchase">{purchase_told(receipt)}</p> }
}
