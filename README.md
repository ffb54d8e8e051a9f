# Her Week for the Pot

This web page shows what a savings circle does for a market. Twelve traders in an imagined Bamako meet each week, each puts 250 coins in a pot, and one of them takes it all. After a round of twelve weeks, each has had back just what she put in, and has had it all at once. A circle like that is called a tontine.

You see the market from above, and each of its 30,000 coins is a speck of light. The coins begin as brass, and those in a pot turn the color of the woman who takes it. They burst out as she buys a sewing machine, a kiln or a year at midwifery school, and pass from hand to hand until the market looks like one great cloth. A week passes in 44 seconds, like one long day, through the harmattan, the heat and the rains.

## How to run it

You need Stet, a browser that has WebGPU, and a window that's at least 667 × 300 or at least 320 × 568.

    stet run

1. Open http://127.0.0.1:8080/?seed=7, and press the pause button at the top right within ten seconds. A seed gives the same luck each time. Without a number there, each visit has its own.
2. Press "Nana" in the row of turns at the bottom, and then "Ask Aminata to swap turns" on her card. The headline says "Nana's savings went on her sister's roof, so Aminata swaps turns with her."
3. Press "1×". Within twelve seconds, the headline says "Nana takes the pot, and all 3,000 coins turn white."

There's more to try.

- **Touch a woman,** her stall or her name, to light up her coins and the stalls and lanes that they've been through. Her card says what she's working toward.
- **Touch a coin** to follow it home. With a keyboard, press "a coin" in the hint, which follows the one nearest the middle.
- **Open the book** to read who took each pot, what she bought and who swapped for whom. Each round has a page, and so does each woman, which you reach by her name there or from her card.
- **Choose a pot,** in the book or by its strip at the top right, to light up the coins that are still its own.
- **Drag, scroll or pinch** to look closer, or use the arrows, `+`, `-` and `0`. Escape lets go. At 10×, a round takes under a minute.

These two commands check it. On four cores, the proofs take about a minute. The tests take from 20 to 35 minutes, depending on the machine, since those of the page run in Chromium with a GPU that's drawn in software. To run just one subject's, name its file, as in `stet test site/src/page_tests/book.tests`.

    stet prove --thorough
    stet test --thorough --scripts

## What's proved, and what's only tested

The proofs are about the market and its records, and stop short of the screen. So for every rule here, **it's only tested that the page shows it and passes on what you press.**

### Proved

A purse is anywhere that coins are kept: a stall's mat, a shopper's basket, the pot, or the bowl in which a woman carries her share.

- Coins never appear or vanish. Each is always in exactly one purse, and a payment moves just its amount, between just its two purses.
- When the twelve set out, each has exactly 250 coins in her bowl, and none has paid toward another's. One who had more than 250 has paid it all herself. It's only tested that one who's short gives all that she can before she sells stock.
- Filling the pot takes 250 coins from each bowl and none from anywhere else. If one bowl is short, nobody pays, so the pot is always either empty or full.
- The whole pot goes to the woman whose turn it is, and no other purse changes. Those coins turn her color, and nothing else ever dyes a coin. Each coin is brass, or belongs to the last pot that it was taken in, and no pot has more than 3,000.
- Each woman receives the pot exactly once in each round, however they swap. So when a round ends, each has taken out just what she put in.
- When she spends her pot, she keeps all but the price, and no friend gains or loses by it. Her receipt says just what each stall outside the circle gained. It's only tested that the price goes to the right three sellers.
- A round's last pot puts back the first order. Otherwise the order only changes when a swap is made or taken back. Until one is, a woman waits for exactly the number of pots that the accounts say, which is at most 22.
- Two women can swap if and only if both are still waiting. One who's waiting in this round and asks changes places with the one who's next, which moves nobody else and no money. Any other request moves nobody. A request is written down if and only if it's granted, with its two women and the week of the next pot.
- A woman can take back a swap if and only if it's her latest that hasn't been taken back, and both women are still waiting in the weeks that it gave them. Both can as soon as they swap. That returns the two to the weeks that they had, moves no coin and no other woman, and is written down after the other swaps. No swap is taken back twice, and a request that isn't allowed changes nothing.
- A followed coin that's home stays home, in the same woman's color, until it's let go. Nobody counts a followed coin that has a color into her share, though while it's on its way, it's only tested that she's told which coin to leave out.
- The row of turns has all twelve women, in the order of the round that's named under the title. It marks a woman as having had her pot if and only if she has had it in that round. Each round lasts twelve weeks.
- Once it's written down, nothing changes or loses who took a pot, the colors that went into it, its receipt, a swap or its taking back. It's only tested that those colors are counted rightly, and that colors, receipts and swaps appear under the right week.
- The book has twelve lines for each round that has begun, and they name each woman once. A line has a pot if and only if that has been taken, and then has its true taker and the number of coins that it has left. Those and the brass coins add up to 30,000, and a woman's pots add up to the coins of her color.
- A pot can be chosen if and only if it has been taken. That lets go of a followed coin, and changes nothing else in the market or its luck.
- Each coin has one speck of light, with the same holder, color and pot as in the accounts, and every speck that changes is listed for the GPU.

The compiler also checks that turns are only swapped by asking or taking back, that a new tontine only begins with a new market, and that Stet's `Dialog` is only used where its presses are watched.

No proof says that the page won't stop with an error. Three things are **checked on every call,** and a failure would stop it.

- A payment is no more than its payer has, and isn't to the same purse, or to or from the pot.
- Everyone has exactly her share in her bowl when the pot is filled, and the pot is full when it's taken.
- No round begins before the last one's pots are all taken, and no pot is taken before its round begins.

### Only tested

The rules in the next section aren't proved, except where the list above says so. The tests try those, and also these.

- The meeting is held each week. The dateline, the turns, the headlines, the offers to swap and the book agree with an onlooker's own record at each second of two rounds. One seed's book is read up to week 114, and two seeds' luck is held to what was recorded.
- Each pot holds more of the women's colors than the last, until it has all twelve, and most of the ground is dyed within a round. A woman's farthest coin gets home within three weeks, still in her color. These depend on luck, and are tried on one to three seeds.
- A speck doesn't jump, and after each frame the GPU has all 30,000 as the market does, at each pace, through pauses and after a lost GPU. Those tests run the GPU's loop on the CPU. In a browser, only some pixels are read back.
- A woman lights each stall that has held her color, within five seconds of the market's time, and no other. A coin can be touched if and only if the spotlight shows it.
- The picture has the earth, river, trees, stalls, women, porters, coins, a purchase, the dyed ground, the spotlight and a followed coin's ring in the right places. The boats, the river, the weather and the glints don't jump or freeze at the end of an hour.
- The book works by keyboard, and fits windows that are 320 and 390 pixels wide.
- The rules for presses, sight and small windows are tried in the smallest windows and some others, in one browser, with its fonts. A test can't draw a frame between a tap and its click, as a slow phone does, so it brings up the card while the finger is down.

No test checks the look of the boats, the fringe, the lamps, the dust, the raindrops or most of the things that the women buy.

## Its rules

These add to what's proved above.

### Turns and swaps

- **The row of turns shows this round's order, and who's next.** Every round begins with Aminata, Fatoumata, Kadiatou, Oumou, Mariam, Djénéba, Awa, Rokia, Bintou, Assitan, Salimata and Nana, and the row only goes back to that when the dateline names the round. It scrolls to the next woman whenever that becomes another, and is left alone in between. Once a woman has had her pot, her card counts the pots until her usual place in the next round.
- **A swap lasts for its own round, and can be taken back until its week's pot is taken.** You ask for one on the card of a woman who's still waiting, so no card offers one between a round's last pot and the end of that week. Her card offers to take back her latest that's left, whoever asked for it, even while the pot is being filled. That offer goes while a third woman has either week, and returns if the two get those weeks again. No earlier swap is offered in its place. A swap that's taken back no longer counts as that week's. So threads join the two women of the week's latest that's left, and if none is left, the friends may still make their own.
- **Each woman has three needs,** and gives the next whenever she asks for a swap. Being asked uses up none, and taking a swap back neither uses up nor restores one. In week 3 and every fifth week after it, there's one moment when a woman who's waiting asks by herself, unless the week already has a swap.

### Coins and purchases

- **A coin belongs to the last pot that it was taken in,** even if the same woman took an earlier one. It changes pots when the new one is taken, and not while that's being filled.
- **A thin week is her own business.** She makes up her share by selling stock to the richest stall outside the circle, and no headline tells of it.
- **A step toward her ambition counts once she has paid for it,** though it's only set down in her yard the next morning. Until she pays, it's still her next purchase. After the third she has got there, and spends her pots on restocking.
- **A followed coin is helped home, and stays there.** It's handed to people who are going its way, and a brass one makes for the pot. Home is the mat of the woman whose color it has, or the pot that she has just taken. She trades, buys and pays her share with other coins, and if she's short without it, that's a thin week. Once it's let go, it's an ordinary coin.
- **A coin that's already in a share when it's touched goes through the pot,** and then belongs to whoever takes that. This holds for its own woman's share too, and its card warns of it.

### The book

- **The book tells what happened.** A round has a page from when the dateline names it, and keeps it for good. A spent pot's line never changes, except for its count. A swap is written as it's made, in its headline's words, under the pot that was next. If it's taken back it stays there, and that headline is added after the week's other entries, and on both women's pages.
- **A round that came out even is news.** Its page's foot says so from the twelfth pot, and the headline does from the start of the next round until there's other news.
- **Reading changes nothing in the market or its luck.** The book keeps up without turning its page or moving what's being read, though that relies on the browser's scroll anchoring. Escape closes it, and lets go of nothing.
- **Any taken pot can be chosen,** even one that has no coins left. That closes the book and lets go of any woman or coin. Just its coins are lit, and only those can be touched. The ground is lit at her stall, and at her three sellers' once she has paid them, but not under their mats. The view doesn't glide to them. It's let go as a woman is, which includes pressing its strip again.

### Presses

- **A press only counts on what it came down on, and a double press on what its first half did.** So it never reaches what it has itself brought up or uncovered, or a button that has taken another's place or changed its words meanwhile. In the market, it picks the woman or coin that it landed on, even if that has moved by the time that it lifts. A double press on a button that goes away does what one does, and on "Zoom in" it zooms twice. A right click does nothing in the market.

### The view and the window

- **A picked woman is kept in sight.** If her stall or sign is off the screen or covered, the view glides until both are clear, also in a pause, and draws back if they don't fit. Otherwise it stays still, as it does if the window has no room for them at all. Once you drag or zoom, it's left to you, and zooming all the way out puts the market back in the middle. In the opening view at 1280 × 800, no card covers a woman's sign.
- **A followed coin is kept in sight,** in any window within the limits. The view holds it in the middle, or at the nearest clear spot, and reaches it within a second and a half. From then on, its whole ring is on the screen and clear of the card, the headline and the controls, at any pace and in a pause. If you zoom in so far that the ring doesn't fit, the view draws back until it does. Once you drag, it's left to you.
- **Nothing covers a card,** in any window within the limits. If there's too little room, the headline gives way until there's enough again, though a screen reader still hears it. If there's still too little, the card scrolls, and arrows show where there's more. While it has the focus, the up and down keys then scroll it and leave the market alone. The pace, the zoom, "The book" and the row of turns never give way.
- **A card, a page of the book and "About this market" open at their titles,** every time.
- **The market waits while its tab is hidden.**

## The code

It's all in site/src, and a file's tests are beside it.

- rules/ has the ledger, the rota and the tontine, in whole numbers. Other code can only change the accounts through these.
- market/ moves the people and the coins, and draws nothing. Start with market.stet, which keeps the week's customs. circle.stet has the meeting and the spending, and swaps.stet has the swaps. The main claims are in those three, and in money.stet and swarm.stet.
- show.stet holds a market and how it's being watched. camera.stet is the view, and sight.stet finds a clear place in it for a woman or a coin.
- story.stet, portrait.stet and tale.stet put the market into words, and book.stet copies its history into lines.
- draw/ has the shaders. Start with scene.stet. There are no images.
- app.stet and page/ have the views. stage.stet plays each frame, measure.stet measures what lies over the market, presses.stet has the rule for presses, and notebook.stet shows the book.
- page_tests/ tests the whole page, with a file for each subject. Their helpers are in visitor.tests, which acts on the page, and screen.tests, which reads it.

The page uses Stet's look, icons, dialog, tooltips, gestures, pagination and zoom buttons. It leaves out some parts that might seem to fit. `Zoomable` scales markup, where this canvas has to be drawn afresh at each zoom. extra/sortable moves a row past others, where a swap exchanges just two. extra/data_table has cells to sort and filter, where the book's lines keep their order and have sentences under them. widgets/tabs would need a tab for every round, without end. Toasts would pile up at 10×, so there's one headline. widgets/shortcuts would have only Escape to handle, since extra/gestures has the camera's keys. And that package's `Taps` times a double tap from lift to lift, and missed some that the browser counted.
