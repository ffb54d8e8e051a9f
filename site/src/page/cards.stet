// The card that describes whatever has been touched.
import browser
import icons { Icon }
import ../book { Line, TakenPot }
import ../market/ambitions { ambition }
import ../market/women { Woman, name_of }
import ../portrait { Portrait }
import ../rules/tontine { Dye }
import ../story { prices_told }
import ../tale { Tale }
import ./notebook
import ./stage
import ./swatch { Swatch }

pub view FocusCard() {
  if stage.portrait is some(portrait) {
    <WomanCard key={portrait.member} portrait={portrait}/>
  } else if stage.tale is some(told) {
    <CoinCard key={told.title} told={told}/>
  } else if stage.chosen_pot is some(line) and line.pot is some(pot) {
    <PotCard key={line.week} line={line} pot={pot}/>
  } else {
    <p class="hint">
      "Touch a woman to see where her turn has reached, or "
      <button
        class="link"
        data-tip="Follow the coin that's nearest the middle of the window"
        on.click={stage.send(:follow_middle_coin)}
      >
        "a coin"
      </button>
      " to follow it home."
    </p>
  }
}

view WomanCard(portrait: Portrait) {
  woman = Woman.of(portrait.member)

  <Card dye={portrait.member} title={name_of(portrait.member)} subtitle={woman.trade}>
    <p class="lead">{ambition(woman)}</p>
    <p>{portrait.plan}</p>
    if portrait.reach is some(reach) { <p class="reach">{reach}</p> }
    <p>{portrait.turn}</p>
    // It keeps the focus when the button that was pressed goes.
    <div class="actions" tabindex="-1">
      <button class="small" on.click={notebook.open(portrait.member)}>
        "Her page in the book"
      </button>
      if portrait.has_coins {
        <button class="small" on.click={stage.send(:follow_coin_of(portrait.member))}>
          "Follow her farthest coin home"
        </button>
      }
      if portrait.offers.friend_to_ask is some(friend) {
        <button class="small" on.click={stage.send(:ask_for_swap(portrait.member))}>
          "Ask {name_of(friend)} to swap turns"
        </button>
      }
      if portrait.offers.swap_to_take_back is some(swap) {
        other = if swap.asker == portrait.member { swap.friend } else { swap.asker }
        // Two swaps' offers can have the same words. The key makes each a button of its own, so
        // that a double press can't take back both.
        <button key={swap} class="small" on.click={stage.send(:take_back_swap(swap))}>
          "Take back the swap with {name_of(other)}"
        </button>
      }
    </div>
  </Card>
}

view CoinCard(told: Tale) {
  <Card dye={told.dye} title={told.title} subtitle={told.origin}>
    <p class="lead" role="status">{told.progress}</p>
    <p>{told.hands}</p>
  </Card>
}

view PotCard(line: Line, pot: TakenPot) {
  <Card dye={line.member} title="Week {line.week}" subtitle="{name_of(line.member)}'s pot">
    if pot.receipt is some(receipt) {
      <p class="lead">"She {receipt.deed}."</p>
      <p>"She pays {prices_told(receipt)}."</p>
    } else {
      <p class="lead">"She has yet to spend it."</p>
    }
    <p>{pot.fate_told()}</p>
  </Card>
}

// Its words scroll if the window has too little room. A phone shows no scroll bar, so arrows say
// that there's more.
view Card(dye: Dye, title: Str, subtitle: Str, children: view()) {
  var words: HTMLElement? = none
  var has_more_above = false
  var has_more_below = false
  live can_scroll = @has_more_above or @has_more_below

  task measure {
    run while @words is some(box)

    loop {
      @has_more_above = box.scroll_top > 1.0
      @has_more_below = box.scroll_top < F64(box.scroll_height - box.client_height) - 1.0
      _ = await Window.next_frame()
    }
  }

  // The keys that scroll it don't move the market too.
  fn keep_scrolling_keys(event: KeyEvent) {
    if @can_scroll and event.key is "ArrowUp" | "ArrowDown" { event.stop_propagation() }
  }

  <aside class="focus" aria-label="About {title}">
    <Swatch dye={dye}/>
    <div
      class="words"
      tabindex={if @can_scroll { 0 } else { none }}
      on.mount={@words = element}
      on.keydown={keep_scrolling_keys(event)}
    >
      <h2>"{title} " <small>{subtitle}</small></h2>
      children()
    </div>
    <button class="ghost icon small" aria-label="Let go" on.click={stage.send(:let_go)}>
      <Icon name={icons.x}/>
    </button>
    if @has_more_above {
      <span class="more-above"><Icon name={icons.chevrons_up}/></span>
    }
    if @has_more_below {
      <span class="more-below"><Icon name={icons.chevrons_down}/></span>
    }
  </aside>
}
