# Her Week for the Pot

An imagined Bamako market, seen from above, where each of 30,000 coins is a speck of light. Twelve traders keep a savings circle. Each week they meet under the mango trees and put 250 coins each in a calabash, and one of them takes it all. Those coins turn her color, and burst out across the market as she buys a sewing machine, a kiln or a year at midwifery school. Traders sort their takings into patterns on their mats, and shoppers trail threads along the lanes, until the market looks like one great cloth.

A week passes in 44 seconds, like one long day, through the harmattan, the heat and the rains.

- **Touch a woman,** her stall or her name, to light up her coins and the stalls and lanes that they've been through, and to read what she's working toward.
- **Touch a coin** to follow it home to the woman whose color it has. A brass one makes for the pot. A followed coin is given some help, and is handed to people who are going its way. If it has a color, nobody counts it into a share. With a keyboard, move the view and press "a coin" in the hint, which follows the one nearest the middle.
- **Open the book** to read who took each pot, what she bought and who swapped for whom. Each round has a page, and so does each woman: press her name there, or the button on her card.
- **Choose a pot,** in the book or by its strip at the top right, to light up just the coins that are still its own.
- **Ask for a swap** on the card of a woman who's still waiting. Friends also swap by themselves when one has a need.
- **Take back a swap** on either woman's card, until that week's pot is taken.
- **Drag, scroll or pinch** to look closer, or use the arrows, `+`, `-` and `0`. Escape lets go. At 10×, a whole round takes under a minute.

It needs a browser that has WebGPU, and a window that's at least 667 × 300, or at least 320 × 568. Add `?seed=7` to the address to get the same luck each time.

    stet run                          # serves it at http://127.0.0.1:8080
    stet prove --thorough
    stet test --thorough --scripts    # takes a quarter of an hour or more, since it draws in software

## Its rules

- **A swap lasts for its own round only.** Every round begins in the first order: Aminata, Fatoumata, Kadiatou, Oumou, Mariam, Djénéba, Awa, Rokia, Bintou, Assitan, Salimata, Nana. The row of turns keeps a round's own order to the end of its twelfth week, and changes when the dateline does. Once a woman has had her pot, her card counts the pots until her usual place in the next round, which can be as many as 22.
- **Nobody swaps for a round before it begins.** From a round's last pot to the end of that week, nobody is waiting and no card offers a swap.
- **A woman's card offers to take back her latest swap that hasn't been taken back,** whoever asked for it. That puts each of the two back in the week that she had before it. It moves no coin and no other woman, and no swap is taken back twice.
- **The offer is only there while both are still waiting, in the weeks that the swap gave them.** So it ends when that week's pot is taken, and not while it's being filled, or somebody would have two pots in a round. It's also gone while a third woman has either week, and returns if the two get those weeks again, as when that later swap is taken back. Her card never offers an earlier swap in its place.
- **A swap that's taken back no longer counts as that week's.** The threads join the two women of the week's latest swap that's left, if there is one. If none is left when the friends would swap by themselves, they still do. They only have that one moment in the week.
- **A tap acts on what was under the finger when it came down.** It never presses a card that it has brought up, or a button that has taken another's place or changed its words meanwhile. In the market, it picks what it landed on, even if that has moved by the time that it lifts.
- **A double click or tap never reaches what its first half brought up or uncovered.** The second half only counts if it's on the same button, woman or coin as the first. So on a button that goes away it does what one press does, and on "Zoom in" it zooms twice.
- **Nothing covers a card,** in any window that's at least 667 × 300, or at least 320 × 568. If there's too little room, the headline gives way until there's enough again, though a screen reader still hears it. If there's still too little, the card scrolls, and arrows show where there's more. While it has the focus, the up and down keys then scroll it and leave the market alone. The pace, the zoom, "The book" and the row of turns never give way.
- **"About this market" opens at its title,** every time. So does a card, and a page of the book.
- **A picked woman is kept in sight.** If her stall or sign is off the screen or covered, the view glides until both are clear, also in a pause, and draws back if they don't fit. Otherwise it stays still, as it does if the window has no room for them at all. Once you drag or zoom, it's left to you, and zooming all the way out puts the market back in the middle. In the opening view at 1280 × 800, no card covers a woman's sign.
- **The row of turns shows who's next.** It scrolls to her name whenever that becomes another woman, and is left alone in between.
- **A followed coin is kept in sight,** in the same windows as a card is. The view holds it in the middle, or at the nearest clear spot, and reaches it within a second and a half. From then on, its whole ring is on the screen and clear of the card, the headline and the controls, at any pace and in a pause. If you zoom in so far that the ring doesn't fit, the view draws back until it does. Once you drag, it's left to you.
- **A followed coin stays home.** Once it's with the woman whose color it has, she keeps it for as long as it's followed, and trades, buys and pays her share with other coins. That includes a coin that has just turned her color in the pot. If she's short without it, that's a thin week. Once it's let go, it's an ordinary coin.
- **A coin that's already in a share when it's touched goes through the pot,** and then belongs to whoever takes that. This holds for its own woman's share too, and its card warns of it.
- **A thin week is her own business.** She makes up her share by selling stock to the richest stall outside the circle, and no headline tells of it.
- **A coin belongs to the last pot that it was taken in,** even if the same woman took an earlier one. It changes pots when the new one is taken, and not while that's being filled. So each coin is brass or belongs to exactly one pot, the book's counts add up to 30,000, and a woman's pots add up to the coins of her color.
- **The book tells what happened.** A round has a page from when the dateline names it, and keeps it for good. Each finished round names each woman once, and a spent pot's line never changes, except for its count. A swap is written as it's made, in its headline's words, under the pot that was next. If it's taken back it stays there, and that headline is added after the week's other entries, and on both women's pages.
- **Each woman has three needs,** which she gives in turn when she asks for a swap. Being asked uses up none. Taking a swap back uses up none, and restores none.
- **A round that came out even is news.** Its foot says so from the twelfth pot, and the headline does from the start of the next round until there's other news.
- **A step toward her ambition counts once she has paid for it,** though it's only set down in her yard the next morning. Until then it's still her next purchase. After the third, she has got there.
- **Reading changes nothing in the market,** and nor does it change a seed's luck. The book keeps up without turning its page or moving what's being read. Escape closes it, and lets go of nothing.
- **Only a taken pot can be chosen,** even one that has no coins left. That closes the book and lets go of any woman or coin. Just its coins are lit, and only those can be touched. The ground is lit at her stall, and at her three sellers' once she has paid them, but not under their mats. The view doesn't glide to them. It's let go as a woman is, which includes pressing its strip again.

## What's proved, and what's tested

The proofs are about the market and its records, and stop short of the screen. So for every rule here, **it's only tested that the page shows it and passes on what you press.** That covers all the words, the buttons, the threads, the lighting, and the book's keeping up.

These are **proved** of the circle's accounts, in site/src/rules. Other code can only change the accounts by these rules. A purse is anywhere that coins are kept: a stall's mat, a shopper's basket, the pot, or the bowl in which a woman carries her share.

- Coins never appear or vanish. Each of the 30,000 is always in exactly one purse.
- A payment moves just its amount, between just its two purses.
- Everyone pays the same share. Filling the pot takes 250 coins from each woman's bowl and none from anywhere else, and if one bowl is short, nobody pays. The pot is always either empty or holds all twelve shares.
- The whole pot goes to the woman whose turn it is, and no other purse changes. Those coins turn her color, and nothing else ever dyes a coin.
- Each coin is brass, or belongs to the last pot that it was taken in and has its taker's color. No pot ever has more than 3,000.
- Each woman receives the pot exactly once in each round, however they swap. So when a round ends, each has taken out just what she put in.
- Two women can swap if and only if both are still waiting for their pots. A swap moves nobody else, and no money.
- A round's last pot puts back the first order. Otherwise the order only changes when a swap is made or taken back.
- Unless a swap is made or taken back, a woman waits for exactly the number of pots that the accounts say, which is at most 22.

These are **proved** of the market that uses those accounts.

- A woman who's still waiting in this round, and asks for a swap, changes places with the one who's next. Any other request moves nobody.
- A request for a swap is written down if and only if it's granted, with its two women and the week of the next pot.
- A woman can take back a swap if and only if it's her latest that hasn't been taken back, and both women are still waiting in the weeks that it gave them. Both can as soon as they swap.
- Taking back a swap returns the two to the weeks that they had, and is written down after the other swaps. It moves no coin and no other woman. No swap is taken back twice, and a request that isn't allowed changes nothing.
- When the twelve set out, each has exactly 250 coins in her bowl, and none has paid toward another's. One who had more than 250 has paid it all herself. It's only tested that one who's short gives all that she can before she sells stock.
- When a woman spends her pot, she keeps all but the price of her purchase, and no friend gains or loses by it. Her receipt says just what each stall outside the circle gained. That the price goes to the right three sellers is only tested.
- A followed coin that's home stays home, in the same woman's color, until it's let go. Home is her mat, or the pot that she has just taken.
- Nobody counts a followed coin that has a color into her share. If it's still on its way home, it's only tested that she's told which coin to leave out.
- The row of turns has all twelve women, in the order of the round that's named under the title. A woman is marked as having had her pot if and only if she has had it in that round. Each round lasts twelve weeks.
- Once it's written down, nothing changes or loses who took a pot, the colors that went into it, its receipt, a swap or its taking back. It's only tested that those colors are counted rightly, and that colors, receipts and swaps appear under the right week.
- The book has twelve lines for each round that has begun, and they name each woman once. A line has a pot if and only if that pot has been taken, and then has its true taker and the number of coins that it has left. Those numbers and the brass coins add up to 30,000, and a woman's pots add up to the coins of her color.
- A pot can be chosen if and only if it has been taken. Choosing one lets go of a followed coin, and changes nothing else in the market or its luck.
- Each coin has one speck of light, with the same holder, color and pot as in the accounts. Every speck that changes is listed for the GPU. Sending that list, and where a speck is drawn, are only tested.

The compiler also checks that two women only change places when one asks or a swap is taken back, and that new accounts are only opened with a new market.

No proof says that the page won't stop with an error. These are **checked on every call,** and a failure would stop it:

- A payment is no more than its payer has, and isn't to the same purse, or to or from the pot.
- Everyone has exactly her share in her bowl when the pot is filled, and the pot is full when it's taken.
- No round begins before the last one's pots are all taken, and no pot is taken before its round begins.

These are **only tested** too:

- The meeting is held each week, and a woman who has had a thin week can still make up her share.
- A speck doesn't jump from place to place.
- After each frame, the GPU's copy of all 30,000 specks equals the market's: at each pace, through pauses, and after a lost GPU. Those tests run the GPU's loop on the CPU, and play the frames themselves. In a browser, only some coins' pixels are read back, with and without a lost GPU.
- The week under the title, the turns, the headlines and the offers to swap agree at each second of two rounds.
- The book agrees with an onlooker's own record at each second of two rounds. Its foot, a woman's steps and the next purchase on her card are tried with one seed, and so are the pots' counts, up to week 100.
- Two seeds have the same luck as before there was a book.
- Taking back a swap uses up no need and restores none. The friends still swap by themselves if none of the week's swaps is left, and then one seed's luck is as it would have been.
- The book works by keyboard, fits windows 320 and 390 pixels wide, and keeps its page and its place as it's written. Keeping the place relies on the browser's scroll anchoring, so in one without that, a line that's written above the view pushes the rest down.
- A chosen pot lights just its own coins and its four stalls, with or without a lost GPU.
- Each pot holds more of the women's colors than the last, until it has all twelve, and most of the ground is dyed within a round. A woman's farthest coin gets home to her within three weeks, still in her color. These depend on luck, and are tried on one to three seeds.
- A woman lights each stall that has held her color, within five seconds of the market's time, and no other. A coin can be touched if and only if the spotlight shows it.
- A picked woman comes into sight, in windows of three sizes, and no card covers a sign at 1280 × 800, even with four buttons. Those are measured in one browser, with its fonts. The row shows who's next at each frame of a round.
- A tap acts on what it came down on, and a double click or tap on a button that goes away does what one press does. A test can't draw a frame between a tap and its click, as a slow phone does, so the tests bring up the card while the finger is down.
- Nothing covers a card, a followed coin's ring is clear, and "About this market" opens at its title. Those are tried in the smallest windows and some others, in one browser, with its fonts.
- The boats, the river, the weather and the glints don't jump or freeze at the end of an hour.
- What the headlines and cards say, and that the picture has the earth, river, trees, stalls, women, porters, coins, a purchase, the dyed ground, the spotlight and a followed coin's ring in the right places.

No test checks the look of the boats, the fringe, the lamps, the dust, the raindrops or most of the things that the women buy.

## The code

It's all in site/src.

- rules/ has the ledger, the rota and the tontine, in whole numbers, with their claims.
- market/ moves the people and the coins, and draws nothing. Start with market.stet. Its main claims are there, and in money.stet, swarm.stet and circle.stet.
- show.stet holds a market and how it's being watched. story.stet, portrait.stet and tale.stet put it into words, book.stet copies its history into lines, and sight.stet finds a clear place in the window for a picked woman's stall or a followed coin.
- draw/ has the shaders. Start with scene.stet. There are no images.
- page/ and app.stet have the views. The book's is page/notebook.stet, and page/presses.stet keeps each press to what it came down on.

The page uses Stet's look, icons, dialog, tooltips, gestures, pagination and zoom buttons. It leaves out six parts that might seem to fit. `Zoomable` scales markup, where this canvas has to be drawn afresh at each zoom. extra/sortable moves a row past others, where a swap exchanges just two. extra/data_table has rows of cells to sort and filter, where the book's lines keep their order and have sentences running on under them. widgets/tabs would need a tab for every round, without end. Toasts would pile up at 10×, so there's one headline. And widgets/shortcuts would have only Escape to handle, since extra/gestures has the camera's keys. Of extra/gestures, `Taps` is left out too, because it times a double tap from lift to lift, and missed some that the browser counted.
