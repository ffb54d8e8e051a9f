// The card that describes whatever has been touched.
import icons { Icon }
import ../book { Line, TakenPot, prices_told }
import ../market/ambitions { ambition }
import ../market/women { Woman, name_of }
import ../portrait { Portrait }
import ../rules/tontine { Dye }
import ../tale { Tale }
import ./notebook
import ./stage
import ./swatch { Swatch }

pub view FocusCard() {
  if stage.portrait is some(portrait) {
    <WomanCard key={portrait.member} portrait={portrait}/>
  } else if stage.tale is some(told) {
    <CoinCard told={told}/>
  } else if stage.chosen_pot is some(line) and line.pot is some(pot) {
    <PotCard line={line} pot={pot}/>
  } else {
    <p class="hint">
      "Touch a woman to see where her turn has reached, or "
      <button
        class="link"
        data-tip="Follow the coin that's nearest the middle of the window"
        on.click={stage.send(:follow_middle_coin)}
      >
        "a coin"
      </button>
      " to follow it home."
    </p>
  }
}

view WomanCard(portrait: Portrait) {
  woman = Woman.of(portrait.member)

  <Card dye={portrait.member} title={name_of(portrait.member)} subtitle={woman.trade}>
    <p class="lead">{ambition(woman)}</p>
    <p>{portrait.plan}</p>
    if portrait.reach is some(reach) { <p>{reach}</p> }
    <p>{portrait.turn}</p>
    // It keeps the focus when the button that was pressed goes.
    <div class="actions" tabindex="-1">
      <button class="small" on.click={notebook.open(portrait.member)}>
        "Her page in the book"
      </button>
      if portrait.has_coins {
        <button class="small" on.click={stage.send(:follow_coin_of(portrait.member))}>
          "Follow her farthest coin home"
        </button>
      }
      if portrait.can_swap_with is some(friend) {
        <button class="small" on.click={stage.send(:ask_for_swap(portrait.member))}>
          "Ask {name_of(friend)} to swap turns"
        </button>
      }
      if portrait.can_take_back is some(swap) {
        other = if swap.asker == portrait.member { swap.friend } else { swap.asker }
        <button key={swap} class="small" on.click={stage.send(:take_back_swap(swap))}>
          "Take back the swap with {name_of(other)}"
        </button>
      }
    </div>
  </Card>
}

view CoinCard(told: Tale) {
  <Card dye={told.dye} title={told.title} subtitle={told.origin}>
    <p class="lead" role="status">{told.progress}</p>
    <p>{told.hands}</p>
  </Card>
}

view PotCard(line: Line, pot: TakenPot) {
  <Card dye={line.member} title="Week {line.week}" subtitle="{name_of(line.member)}'s pot">
    if pot.receipt is some(receipt) {
      <p class="lead">"She {receipt.deed}."</p>
      <p>"She pays {prices_told(receipt)}."</p>
    } else {
      <p class="lead">"She has yet to spend it."</p>
    }
    <p>{pot.fate_told()}</p>
  </Card>
}

view Card(dye: Dye, title: Str, subtitle: Str, children: view()) {
  <aside class="focus" aria-label="About {title}">
    <Swatch dye={dye}/>
    <div class="words">
      <h2>"{title} " <small>{subtitle}</small></h2>
      children()
    </div>
    <button class="ghost icon small" aria-label="Let go" on.click={stage.send(:let_go)}>
      <Icon name={icons.x}/>
    </button>
  </aside>
}
