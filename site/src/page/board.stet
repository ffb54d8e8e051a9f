// The order of turns, the latest pots, and the signs over the stalls.
import shading { vec2 }
import ../market/stalls { Stall }
import ../market/women { name_of }
import ../rules/rota { member_count }
import ../rules/tontine { dye_count }
import ./stage
import ./swatch { Swatch }

pub view Turns() {
  <ol class="turns" aria-label="This round's turns">
    for turn in stage.bulletin.turns {
      <li>
        <button
          class="plain turn-{turn.standing.name}"
          aria-label={name_of(turn.member)}
          aria-pressed={stage.portrait?.member == turn.member}
          on.click={stage.send(:pick(turn.member))}
        >
          <Swatch dye={turn.member}/>
          <b>{name_of(turn.member)}</b>
          <small>{turn.standing.label}</small>
        </button>
      </li>
    }
  </ol>
}

// Each pot is a strip of the colors that went into it.
pub view Pots() {
  <ol class="pots" aria-label="The latest pots">
    for pot in stage.bulletin.pots {
      colors = pot.mix[..member_count].count(coins => coins > 0)
      caption = if colors == 0 {
        "Week {pot.week}'s pot was all brass"
      } else {
        "Week {pot.week}'s pot held {colors.with_noun("color", "colors")}"
      }
      <li aria-label={caption} data-tip={caption}>
        for dye in 0..dye_count { <Swatch dye={dye} weight={pot.mix[dye]}/> }
      </li>
    }
  </ol>
}

// The members' signs always show, and the others' do from close by.
pub view Signs() {
  <div class="signs" aria-hidden="true">
    for stall in Stall.all {
      if stall.member() is none and stage.camera.scale() < 6 { continue }
      at = stage.camera.to_window(stall.block().stall_center() - vec2(0, 12.5))
      <span style.translate="{F64(at.x)}px {F64(at.y)}px">{stall.keeper}</span>
    }
  </div>
}
