// The order of turns, the latest pots, and the signs over the stalls.
import ../market/stalls { Stall }
import ../market/women { name_of }
import ../story { mix_told }
import ./stage
import ./swatch { Strip, Swatch }

pub view Turns() {
  live next = stage.bulletin.turns.first_where(turn => turn.standing == :next)?.member

  // A narrow window has room for only a few names.
  task show_who_is_next {
    restart on @next

    if @next is some(member) { Window.scroll_into_view("turn-{member}") }
  }

  <ol class="turns" aria-label="This round's turns">
    for turn in stage.bulletin.turns {
      <li id="turn-{turn.member}">
        <button
          class="plain turn-{turn.standing.name}"
          aria-label={name_of(turn.member)}
          aria-pressed={stage.portrait?.member == turn.member}
          on.click={stage.send(:pick(turn.member))}
        >
          <Swatch dye={turn.member}/>
          <b>{name_of(turn.member)}</b>
          <small>{turn.standing.label}</small>
        </button>
      </li>
    }
  </ol>
}

// Each pot is a strip of the colors that went into it. One that can't be chosen yet still takes the
// focus, so that its caption can be read.
pub view Pots() {
  <ol class="pots" aria-label="The latest pots">
    for pot in stage.bulletin.pots {
      caption = mix_told(pot.week, pot.mix)
      is_chosen = stage.chosen_pot?.week == pot.week
      <li>
        <button
          class="plain"
          aria-label={caption}
          aria-pressed={is_chosen}
          aria-disabled={stage.book.lines[pot.week - 1].pot is none}
          data-tip={caption}
          on.click={stage.send(if is_chosen { :let_go } else { :choose_pot(pot.week) })}
        >
          <Strip mix={pot.mix}/>
        </button>
      </li>
    }
  </ol>
}

// The members' signs always show, and so do a chosen pot's sellers'. The others' do from close by.
pub view Signs() {
  live sellers = stage.chosen_pot?.pot?.receipt.map(
    receipt => receipt.payments.map(payment => payment.seller)
  ) else []

  <div class="signs" aria-hidden="true">
    for stall in Stall.all {
      if stall.member() is none and stage.camera.scale() < 6 and not @sellers.has(stall) {
        continue
      }
      at = stage.camera.to_window(stall.block().sign_center())
      <span
        id="sign-{stall.name}"
        class.low={stall.member() is none and stage.camera.scale() < 2}
        style.translate="{F64(at.x)}px {F64(at.y)}px"
      >
        {stall.keeper}
      </span>
    }
  </div>
}
