import shading { vec2, white }
import ../helpers { tap, window }
import ../market/calendar { in_week }
import ../market/speck { Speck }
import ../show { Command }

// By now Aminata and Fatoumata have spent their pots, and the others are waiting.
test "whatever has been picked, a coin can be touched if and only if the spotlight shows it" {
  set_time_limit(3m)
  var show = Show(1, window)
  show.advance(80_000, window)
  show.obey(:set_pace(:paused))
  choice = each(
    Command.let_go,
    Command.pick(0),
    Command.pick(5),
    Command.follow_coin_of(1),
    Command.choose_pot(1),
  )

  var shown = 0
  for stall in Stall.all[12..] {
    coin = copy show.market.money.tontine.ledger.purses[stall.purse()].last_where(
      held => show.market.money.has_landed(held)
    ) else panic("the mat is bare")
    show.obey(:let_go)
    show.obey(choice)
    show.advance(5000, window)

    (place, speck) = (show.market.money.place_of(coin), show.market.money.swarm.specks[coin])
    is_shown = Spotlight.of(show).on_coin(white, place, speck.dye, speck.origin).r > 0.1
    tap(edit show, show.camera.to_window(place))
    expect (show.focus == :coin(coin)) == is_shown
    shown += Int(is_shown)
  }

  expect if choice is :pick(0) | :choose_pot(1) { 0 < shown < 32 } else { shown == 32 }
}

fn choose(week: Int, edit show: Show) -> Spotlight {
  show.obey(:set_pace(:paused))
  show.obey(:choose_pot(week))
  show.advance(5000, window)
  Spotlight.of(show)
}

fn lit_coins(light: Spotlight, show: Show) -> List<Speck> {
  money = show.market.money
  money.swarm.specks.filter(
    speck => light.on_coin(white, money.place_of(speck.coin), speck.dye, speck.origin).r > 0.1
  )
}

// Those that have light at the middle or at any corner, though every color has reached them.
fn lit_stalls(light: Spotlight) -> List<Stall> {
  Stall.all.filter(
    stall => [vec2(0, 0), vec2(-6, -13), vec2(6, -13), vec2(-6, 13), vec2(6, 13)].any(offset => {
      place = stall.block().stall_center() + offset
      light.on_ground(white, place, 0xfff).r > 0.1 or light.shade(place) > 0.2
    })
  )
}

test "week 1 lights its own 776 coins and four stalls, and week 14's red coins can't be touched" {
  set_time_limit(3m)
  var show = Show(7, window)
  show.advance(in_week(15) - show.market.now(), window)
  light = choose(1, edit show)
  lit = lit_coins(light, show)
  expect lit.size == 776 and lit.all(speck => speck.origin == 1)
  expect lit_stalls(light) == [:tailoring, :carpenter, :weaver, :machines]

  dark = show.market.money.swarm.specks.filter(speck => speck.origin == 14)
  for k in 0..dark.size by 30 {
    tap(edit show, show.camera.to_window(show.market.money.place_of(dark[k].coin)))
    if show.focus is :coin(coin) { expect show.market.money.tontine.origins[coin] == 1 }
    show.obey(:choose_pot(1))
  }
}

test "a chosen pot lights her sellers once she has paid them, and loses coins to the next pot" {
  var show = Show(7, window)
  show.advance(12_000, window)
  expect lit_stalls(choose(1, edit show)) == [:tailoring]

  show.obey(:set_pace(:stroll))
  show.advance(5000, window)
  expect lit_stalls(Spotlight.of(show)) == [:tailoring, :carpenter, :weaver, :machines]

  show.advance(38_900, window)
  expect show.market.money.tontine.is_pot_full and lit_coins(Spotlight.of(show), show).size == 3000
  show.advance(100, window)
  expect lit_coins(Spotlight.of(show), show).size == 3000 - show.market.circle.pots[1].mix[0] < 3000
}

test "in week 100, week 1's pot lights no coin and week 9's lights one" {
  set_time_limit(5m)
  var show = Show(7, window)
  show.advance(in_week(100, 37s) - show.market.now(), window)
  expect lit_coins(choose(1, edit show), show).is_empty() and show.focus == :pot(1)
  expect lit_coins(choose(9, edit show), show).size == 1
}
