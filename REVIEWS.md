# Reviews

## 2027-01-08, at e3b159b

One bug, in the layout. I found none in the coins, the turns, the swaps or the book's figures.

### Bug: on a phone that's on its side, "The book" covers a card's button and takes its press

- **Input:** open `?seed=7` in a window of 780 × 390. Pause in week 2, just after the headline becomes "Fatoumata puts up a second awning. …". Pick Fatoumata, and press the middle of "Her page in the book" on her card.
- **Right answer:** the button can be read, and the book opens at Fatoumata's page. README.md says that the button on her card leads there.
- **What it did:** "The book" lies over 86 × 18 of that button's 143 × 26 pixels, including its middle, and the book opens at "Round 1". The button's right end still works.
- **Elsewhere:** it's covered in the same way at 844 × 390 and 667 × 375, on Fatoumata's and Djénéba's cards after week 3's purchase. A shorter window is worse. At 844 × 340, the wrong page opens from Aminata's card after week 1's purchase. After week 13's, "The book" covers part of every card's buttons but Fatoumata's, including the start of "Ask Aminata to swap turns", and the headline covers both of hers.

### For the owner to decide

README.md allows each of these, and I saw each one.

- **A swap made by mistake can't always be taken back.** Have Nana ask Aminata, and then Awa ask Nana. Aminata's card loses its button, and doesn't say why. It also goes when the pot is taken, which at 10× is about a second after the page opens. Should the card say why?
- **The threads can join two women who are in their usual weeks.** Go on: have Nana ask Awa, and press "Take back the swap with Nana" on Aminata's card. The row is in the first order, but the threads join Nana and Awa, and neither has a button to end them.
- **In a browser without scroll anchoring, the book moves as it's read.** With that turned off, at 390 × 780, week 12's line slid down 134 pixels between weeks 7 and 8. With it on, what I was reading stayed still.
- **A very small phone can have no room for a picked woman.** At 320 × 568, in week 13, Mariam's card with four buttons is 325 pixels high, and her sign stays under it.

### What I tried

- **The built page, in Chromium with a software GPU.** I played 54 weeks of random swaps, with 79 taken back. Each press moved just its two women, no card covered a sign at 1280 × 800, each round named each woman once, and the book added up to 30,000.
- **Its edges:** 22 window sizes, a pinch and a tap, the keys, the row of turns through two rounds on a phone, a book left open, a lost GPU, no GPU, and seeds that are negative, huge, empty or not numbers. A double click on "Ask … to swap turns" makes one swap, and doesn't take it back.
- **The market, in tests that aren't committed.** Six seeds ran for 120 weeks each, with random swaps, takings back pressed twice, touches, chosen pots and window sizes. There was no panic, and no followed coin left home. On six more seeds, several hundred coins picked at random all got home within three weeks, and none that had a color lost it. On 60 seeds, each pot had one more color than the last, up to twelve.
- **The claims.** I planted five slips in a copy, and everything still proved. Three had the page pass on the wrong request: for a swap, for taking one back and for a pot. One wrote down the wrong colors for a pot. One had a woman who's short pay none of her own share. README.md now says that those jobs are only tested.

Nothing ran on a real GPU or phone, or in another browser.

## 2027-01-08, a second look, at fa8c98f

Three bugs, all in how the page takes a press or shows a coin. I found none in the coins, the turns or the book's figures. The code hasn't changed since the review above, so its bug is still open.

### Bug: one tap on a woman can also press a button on her card, and make a swap

- **Input:** open `?seed=7` on a touch screen of 780 × 390, and pause at once. Tap Mariam's stall once, at (268, 224), 20 pixels below the middle of her sign. It depends on timing, so try it several times, each on a fresh page. I sent `touchStart`, and `touchEnd` 80 ms later, by Chromium's `Input.dispatchTouchEvent`. (`Input.synthesizeTapGesture` made no clicks here at all, even on a button, so it doesn't show this.)
- **Right answer:** Mariam is picked, and nothing else happens. README.md says that touching a woman lights her up, and that a swap is asked for on her card.
- **What it did:** her card came up, and the same tap pressed "Ask Aminata to swap turns". The headline became "Mariam's gatherers have brought twice the usual nuts, so Aminata swaps turns with her.", and Aminata went from first in the row to fifth. By README.md's rules, taking that back leaves it in the book for good, and Mariam's need stays used up.
- **How often:** 2 taps in 6 on the untouched page, which drew 2 frames a second here. With the GPU's draw calls skipped, to get a usable frame rate, it was 0 in 20 at full speed, and 10 in 15 with the CPU slowed four times to stand in for a phone.
- **Elsewhere:** at 390 × 664, a tap on Aminata's stall at (73, 215) opened her page in the book. That was 0 in 20 at full speed, and 9 in 15 when slowed.

### Bug: on a phone that's on its side, a followed coin is hidden under its own card

- **Input:** open `?seed=7` in a window of 667 × 331, which is about what a small phone has left under its browser's bar. Pause just after the headline becomes "Fatoumata puts up a second awning. …". Pick Aminata, press "Follow her farthest coin home", and go on at 1× until the card says that it's home.
- **Right answer:** the coin and its ring can be seen. SPEC.md has you "follow a single coin home".
- **What it did:** the view holds the coin in the middle of the window, at (333, 165), and the card covers (18, 90) to (450, 181). The coin can't be made out, and its ring is only a faint trace behind the words.
- **Elsewhere:** it's the same at 800 × 300. At 844 × 340 and 667 × 375 the card ends about 6 pixels above the middle, and covers the top of the ring. At 780 × 390 the middle is clear.

### Bug: a double click on "Light up" leaves no pot lit

- **Input:** open `?seed=7` at 1280 × 800, and pause after week 3's purchase. Open the book, and double-click "Light up" on week 1's line.
- **Right answer:** the book closes and week 1's pot is chosen, as with one click. A double click on "The book", "Her page in the book" or "Ask … to swap turns" acts once.
- **What it did:** the book closed, and no pot was left chosen. Weeks 2 and 3 did the same. Paused during week 4's purchase, a double click on week 3's line instead began to follow "Coin 21,752", and zoomed in on it.

### For the owner to decide

README.md rules out none of these, and I saw each one.

- **A chosen pot's stalls can be out of sight on a phone.** At 390 × 780, choose week 2's pot. Fatoumata's stall and the canvas maker's are off the screen, and the blacksmith's is under the card. Should the view go to them, as it does for a woman?
- **At 10×, a followed coin outruns a phone's view.** At 390 × 780, over twelve journeys, it was off the screen for 15% of the frames, and for 1% at 3×. It never was at 1×, or at 1280 × 800. This was measured in a test of the camera, and not in the browser.
- **The view doesn't always draw all the way back.** Follow a coin, press Escape, touch another at once, and let that go. The view stays about 1.6 times closer than it began.
- **"About this market" opens at its end in a short window.** At 780 × 390, its title and the paragraph that explains the tontine are scrolled out of sight.
- **In forced colors (high contrast), the pots' strips are blank,** and the row has no colors and doesn't highlight who's next. The words are all there.

### What I tried

- **A long visit.** The built page played 1,300 weeks in Chromium, with its clock driven by hand and its draw calls mostly skipped. There was no error or slowing, and its heap stayed under 34 MB. Round 109's page and Aminata's card had the right totals, and the book still fit 320 pixels.
- **Fingers and mice.** Taps on and under each sign in the top 300 pixels of three phone windows, double clicks on five buttons, a click outside the book, a drag that ends on the row, both mouse buttons at once, and pixel ratios of 1.25 and 2.
- **The keys.** Escape and the camera's keys under "About this market" leave the market alone. A name in the row keeps the focus through a swap and into the next round.
- **Brass coins, in a test that isn't committed.** I followed 444, from weeks 1, 6, 21 and 41 of one seed. Each went through the pot and got home, and the slowest took a little over three weeks.

I didn't check the claims again. Nothing ran on a real GPU or phone, or in another browser, so the first bug's rate on a real phone is unknown.
