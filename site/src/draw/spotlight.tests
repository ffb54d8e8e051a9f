import shading { vec2, white }
import ../show { Command }

const window = vec2(1158, 762)

// By now Aminata and Fatoumata have spent their pots, and the others are waiting.
test "whatever has been picked, a coin can be touched if and only if the spotlight shows it" {
  set_time_limit(3m)
  var show = Show(1, window)
  show.advance(80_000, window)
  show.obey(:set_pace(:paused))
  choice = each(Command.let_go, Command.pick(0), Command.pick(5), Command.follow_coin_of(1))

  var shown = 0
  for stall in Stall.all[12..] {
    coin = copy show.market.money.tontine.ledger.purses[stall.purse()].last_where(
      held => show.market.money.has_landed(held)
    ) else panic("the mat is bare")
    show.obey(:let_go)
    show.obey(choice)
    show.advance(5000, window)

    (place, dye) = (show.market.money.place_of(coin), show.market.money.swarm.specks[coin].dye)
    is_shown = Spotlight.of(show).on_coin(white, place, dye).r > 0.1
    show.obey(:touch(show.camera.to_window(place)))
    expect (show.focus == :coin(coin)) == is_shown
    shown += Int(is_shown)
  }

  expect if choice == :pick(0) { 0 < shown < 32 } else { shown == 32 }
}
