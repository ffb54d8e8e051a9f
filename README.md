# Her Week for the Pot

An imagined Bamako market, seen from above, where each of 30,000 coins is a speck of light. Twelve traders keep a savings circle. Each week they meet under the mango trees and put 250 coins each in a calabash, and one of them takes it all. Those coins turn her color, and burst out across the market as she buys a sewing machine, a kiln or a year at midwifery school. Traders sort their takings into patterns on their mats, and shoppers trail threads along the lanes, until the market looks like one great cloth.

A week passes in 44 seconds, like one long day, through the harmattan, the heat and the rains.

- **Touch a woman,** her stall or her name, to light up her coins and the stalls and lanes that they've been through, and to read what she's working toward.
- **Touch a coin** to follow it home to the woman whose color it has. A brass one makes for the pot. A followed coin is given some help, and is handed to people who are going its way. If it has a color, nobody counts it into a share. With a keyboard, move the view and press "a coin" in the hint, which follows the one nearest the middle.
- **Open the book** to read who took each pot, what she bought and who swapped for whom. Each round has a page, and so does each woman: press her name there, or the button on her card.
- **Choose a pot,** in the book or by its strip at the top right, to light up just the coins that are still its own.
- **Ask for a swap** on the card of a woman who's still waiting. Friends also swap by themselves when one has a need.
- **Take back a swap** on either woman's card, until that week's pot is taken.
- **Drag, scroll or pinch** to look closer, or use the arrows, `+`, `-` and `0`. Escape lets go. At 10×, a whole round takes under a minute.

It needs a browser that has WebGPU. Add `?seed=7` to the address to get the same luck each time.

    stet run                          # serves it at http://127.0.0.1:8080
    stet prove --thorough
    stet test --thorough --scripts    # takes a quarter of an hour or more, since it draws in software

## Its rules

- **A swap lasts for its own round only.** Every round begins in the first order: Aminata, Fatoumata, Kadiatou, Oumou, Mariam, Djénéba, Awa, Rokia, Bintou, Assitan, Salimata, Nana. The row of turns keeps a round's own order to the end of its twelfth week, and changes when the dateline does. Once a woman has had her pot, her card counts the pots until her usual place in the next round, which can be as many as 22.
- **Nobody swaps for a round before it begins.** From a round's last pot to the end of that week, nobody is waiting and no card offers a swap.
- **A woman's card offers to take back her latest swap that hasn't been taken back,** whoever asked for it. That puts each of the two back in the week that she had before it. It moves no coin and no other woman, and no swap is taken back twice.
- **The offer is only there while both are still waiting, in the weeks that the swap gave them.** So it ends when that week's pot is taken, and not while it's being filled, or somebody would have two pots in a round. It's also gone while a third woman has either week, and returns if the two get those weeks again, as when that later swap is taken back. Her card never offers an earlier swap in its place.
- **A swap that's taken back no longer counts as that week's.** The threads join the two women of the week's latest swap that's left, if there is one. If none is left when the friends would swap by themselves, they still do. They only have that one moment in the week.
- **A picked woman is kept in sight.** If her stall or sign is off the screen or covered, the view glides until both are clear, also in a pause, and draws back if they don't fit. Otherwise it stays still, as it does if the window has no room for them at all. Once you drag or zoom, it's left to you, and zooming all the way out puts the market back in the middle. In the opening view at 1280 × 800, no card covers a woman's sign.
- **The row of turns shows who's next.** It scrolls to her name whenever that becomes another woman, and is left alone in between.
- **A followed coin stays home.** Once it's with the woman whose color it has, she keeps it for as long as it's followed, and trades, buys and pays her share with other coins. That includes a coin that has just turned her color in the pot. If she's short without it, that's a thin week. Once it's let go, it's an ordinary coin.
- **A coin that's already in a share when it's touched goes through the pot,** and then belongs to whoever takes that. This holds for its own woman's share too, and its card warns of it.
- **A thin week is her own business.** She makes up her share by selling stock to the richest stall outside the circle, and no headline tells of it.
- **A coin belongs to the last pot that it was taken in,** even if the same woman took an earlier one. It changes pots when the new one is taken, and not while that's being filled. So each coin is brass or belongs to exactly one pot, the book's counts add up to 30,000, and a woman's pots add up to the coins of her color.
- **The book tells what happened.** A round has a page from when the dateline names it, and keeps it for good. Each finished round names each woman once, and a spent pot's line never changes, except for its count. A swap is written as it's made, in its headline's words, under the pot that was next. If it's taken back it stays there, and that headline is added after the week's other entries, and on both women's pages.
- **Each woman has three needs,** which she gives in turn when she asks for a swap. Being asked uses up none. Taking a swap back uses up none, and restores none.
- **A round that came out even is news.** Its foot says so from the twelfth pot, and the headline does from the start of the next round until there's other news.
- **A step toward her ambition counts once she has paid for it,** though it's only set down in her yard the next morning. Until then it's still her next purchase. After the third, she has got there.
- **Reading changes nothing in the market,** and nor does it change a seed's luck. The book keeps up without turning its page or moving what's being read. Escape closes it, and lets go of nothing.
- **Only a taken pot can be chosen,** even one that has no coins left. That closes the book and lets go of any woman or coin. Just its coins are lit, and only those can be touched. The ground is lit at her stall, and at her three sellers' once she has paid them, but not under their mats. The view doesn't glide to them. It's let go as a woman is, which includes pressing its strip again.

These are **proved** of the books that site/src/rules keeps. No other code can write to those, except through their methods.

- Coins never appear or vanish. Each of the 30,000 is always in exactly one purse.
- A payment moves just its amount, between just its two purses.
- Everyone pays the same share. Filling the pot takes 250 coins from each woman's bowl and none from anywhere else, and if one is short, nobody pays. The pot is always either empty or holds all twelve shares.
- The whole pot goes to the woman whose turn it is, and no other purse changes. Those coins turn her color, and nothing else ever dyes a coin.
- Each coin is brass, or belongs to one pot that has been taken and has its taker's color. Taking a pot makes just its coins that week's, and nothing else changes a coin's pot. No pot ever has more than 3,000.
- Each woman receives the pot exactly once in each round, however they swap. So when a round ends, each has taken out just what she put in.
- Two different women can swap if and only if both are still waiting for their pots, and a swap moves nobody else and no money.
- A round's last pot puts back the first order, whatever was swapped. Nothing else changes the order: not a refused swap, a payment or any other pot.
- If nobody swaps again, a woman's turn comes after exactly the number of pots that the books give her to wait, which is at most 22. That her card prints that number is only tested.

These are **proved** of the code round the books. Each says where its proof stops.

- A woman who's still waiting in this round, and asks for a swap, changes places with the one who's next. Any other request moves nobody. The compiler checks that the page has no other way to swap, apart from taking one back, and that it only opens new books when a show begins. That her card shows the offer is only tested.
- A woman has an offer to take back a swap if and only if it's her latest that hasn't been taken back, and both women are still waiting in the weeks that it gave them. Both have the offer as soon as they swap. That her card shows it, with the right name, is only tested.
- Taking up that offer puts each of the two back in the week that she had before the swap, and adds one entry after all the others. It moves no coin, and changes no other woman's week. A request that isn't on offer changes nothing, and no swap is taken back twice. The entry's words, the page that it's on and the threads are only tested.
- Each coin has one speck, which has the holder, color and pot that the books give it. Where the speck lies is only tested.
- Every speck that changes is in the list of changes for the GPU. Sending that list and applying it are only tested.
- When the twelve set out, each has exactly 250 coins in her bowl, and none has paid toward another's. One who had more than 250 has had no help with hers.
- Counting out a share never takes a followed coin that has a color. For one that's still on its way, it's only tested that the count is told which coin that is.
- A followed coin that's home stays home, in the same woman's color, whatever happens in the market until it's let go. Home is her mat, or the pot that she has just taken. It's only tested that the card says "home" just then, and that the page tells the market which coin is followed.
- When a woman spends her pot, she keeps all but the price of her purchase, and no friend gains or loses by it. Her receipt has just what each stall outside the circle gained. Which stalls she pays, and the receipt's words, are only tested.
- All twelve turns are listed, in the order of the round that the dateline names, even after its last pot. A woman's is marked as served if and only if she has had her pot in that round, and each round lasts twelve weeks. The words on the screen are only tested.
- A request for a swap is written down if and only if it's granted, with its two women and under the pot that's next. Its words, and that her needs come in turn, are only tested.
- Nothing in the market changes or loses a pot's taker, its colors, its receipt, a swap or its taking back, once that's written. That a week's colors and receipt are found on that week's line is only tested.
- The book has twelve lines for each round that the dateline has named, and each round names each woman once. A line has a pot if and only if that has been taken, and then has its true taker and count. The counts and the brass coins add up to 30,000, and a woman's pots to the coins of her color. That the page's copy keeps up, and all that it prints, are only tested.
- A pot can be chosen if and only if it has been taken. Choosing one lets go of a followed coin, and changes nothing else in the market or its luck. What it lights is only tested.

No proof says that a call won't panic. These are **checked on every call,** and a failure would stop the show: a payment is no more than its payer has, and isn't to the same purse or to or from the pot; everyone has exactly her share in her bowl when the pot is filled; the pot is full when it's awarded; the dateline is never a round ahead of the books; and no pot is taken before the dateline names its round.

These are **only tested** too:

- The meeting is held each week, and a woman who has had a thin week can still make up her share.
- A speck doesn't jump from place to place.
- After each frame, the GPU's copy of all 30,000 specks equals the market's: at each pace, through pauses, and after a lost GPU. Those tests run the GPU's loop on the CPU, and play the frames themselves. In a browser, only some coins' pixels are read back, with and without a lost GPU.
- The dateline, the turns, the headlines and the offers to swap agree at each second of two rounds.
- The book agrees with an onlooker's own record at each second of two rounds. Its foot, a woman's steps and the next purchase on her card are tried with one seed, and so are the ticket's other figures, up to week 100.
- Two seeds have the same luck as before there was a book.
- Taking back a swap uses up no need and restores none. The friends still swap by themselves if none of the week's swaps is left, and then one seed's luck is as it would have been.
- The book works by keyboard, fits windows 320 and 390 pixels wide, and keeps its page and its place as it's written. Keeping the place relies on the browser's scroll anchoring, so in one without that, a line that's written above the view pushes the rest down.
- A chosen pot lights just its own coins and its four stalls, with or without a lost GPU.
- Each pot holds more of the women's colors than the last, until it has all twelve, and most of the ground is dyed within a round. A woman's farthest coin gets home to her within three weeks, still in her color. These depend on luck, and are tried on one to three seeds.
- A woman lights each stall that has held her color, within five seconds of the market's time, and no other. A coin can be touched if and only if the spotlight shows it.
- A picked woman comes into sight, in windows of three sizes, and no card covers a sign at 1280 × 800, even with four buttons. Those are measured in one browser, with its fonts. The row shows who's next at each frame of a round.
- The boats, the river, the weather and the glints don't jump or freeze at the end of an hour.
- What the headlines and cards say, and that the picture has the earth, river, trees, stalls, women, porters, coins, a purchase, the dyed ground, the spotlight and a followed coin's ring in the right places.

No test checks the look of the boats, the fringe, the lamps, the dust, the raindrops or most of the things that the women buy.

## The code

It's all in site/src.

- rules/ has the ledger, the rota and the tontine, in whole numbers, with their claims.
- market/ moves the people and the coins, and draws nothing. Start with market.stet. Its main claims are there, and in money.stet, swarm.stet and circle.stet.
- show.stet holds a market and how it's being watched. story.stet, portrait.stet and tale.stet put it into words, book.stet copies its history into lines, and sight.stet finds a clear place in the window for a picked woman's stall.
- draw/ has the shaders. Start with scene.stet. There are no images.
- page/ and app.stet have the views. The book's is page/notebook.stet.

The page uses Stet's look, icons, dialog, tooltips, gestures, pagination and zoom buttons. It leaves out six parts that might seem to fit. `Zoomable` scales markup, where this canvas has to be drawn afresh at each zoom. extra/sortable moves a row past others, where a swap exchanges just two. extra/data_table has rows of cells to sort and filter, where the book's lines keep their order and have sentences running on under them. widgets/tabs would need a tab for every round, without end. Toasts would pile up at 10×, so there's one headline. And widgets/shortcuts would have only Escape to handle, since extra/gestures has the camera's keys.
