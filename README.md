# Her Week for the Pot

An imagined Bamako market, seen from above, where each of 30,000 coins is a speck of light. Twelve traders keep a savings circle. Each week they meet under the mango trees and put 250 coins each in a calabash, and one of them takes it all. Those coins turn her color, and burst out across the market as she buys a sewing machine, a kiln or a year at midwifery school. Traders sort their takings into patterns on their mats, and shoppers trail threads along the lanes, until the market looks like one great cloth.

A week passes in 44 seconds, like one long day, through the harmattan, the heat and the rains.

- **Touch a woman,** her stall or her name, to light up her coins and the ground that they've crossed, and to read what she's working toward.
- **Touch a coin** to follow it home to the woman whose color it has. A brass one makes for the pot. A followed coin is given some help, and is handed to people who are going its way.
- **Ask for a swap** on the card of a woman who's still waiting. Friends also swap by themselves when one has a need. The new order stands in later rounds.
- **Drag, scroll or pinch** to look closer, or use the arrows, `+`, `-` and `0`. Escape lets go. At 10×, a whole round takes under a minute.

It needs a browser that has WebGPU. Add `?seed=7` to the address to get the same luck each time.

    stet run                          # serves it at http://127.0.0.1:8080
    stet prove --thorough
    stet test --thorough --scripts    # takes a few minutes, since it draws in software

## Its rules

These are **proved** of the books that site/src/rules keeps. No other code can write to those, except through their methods.

- Coins never appear or vanish. Each of the 30,000 is always in exactly one purse.
- Everyone pays the same share. Filling the pot takes 250 coins from each woman's bowl, and if one is short, nobody pays. The pot is always either empty or holds all twelve shares.
- The whole pot goes to the woman whose turn it is. Those coins turn her color, and no others do.
- Each woman receives the pot exactly once in each round, however they swap. So when a round ends, each has taken out just what she put in.
- Two different women can swap if and only if both are still waiting in this round, and a swap moves nobody else.

That a payment is no more than its payer has is checked on every call.

These are **only tested:**

- The meeting is held each week, and a woman who has had a thin week still brings her share.
- Each coin has one speck, which has its true holder and color, and doesn't jump from place to place.
- Each pot holds more of the women's colors than the last, until it has all twelve, and most of the ground is dyed within a round. A followed coin gets home. These depend on luck, and are tried on one or two seeds.
- What the headlines and cards say, and that the picture has the earth, river, trees, stalls, women, porters, coins, a purchase, the dyed ground, the spotlight and a followed coin's ring in the right places.

The boats, the fringe, the lamps, the dust, the raindrops and most of the things that the women buy have only been looked at.

## The code

It's all in site/src.

- rules/ has the ledger, the rota and the tontine, in whole numbers, with their claims.
- market/ moves the people and the coins, and draws nothing. Start with market.stet.
- show.stet holds a market and how it's being watched. story.stet, portrait.stet and tale.stet put it into words.
- draw/ has the shaders. Start with scene.stet. There are no images.
- page/ and app.stet have the views.

The page uses Stet's look, icons, dialog, tooltips, gestures and zoom buttons. It leaves out four parts that might seem to fit. `Zoomable` scales markup, where this canvas has to be drawn afresh at each zoom. extra/sortable moves a row past others, where a swap exchanges just two. Toasts would pile up at 10×, so there's one headline. And widgets/shortcuts would have only Escape to handle, since extra/gestures has the camera's keys.
