# Reviews

## 2027-01-08, at e3b159b

One bug, in the layout. I found none in the coins, the turns, the swaps or the book's figures.

### Bug: on a phone that's on its side, "The book" covers a card's button and takes its press

- **Input:** open `?seed=7` in a window of 780 × 390. Pause in week 2, just after the headline becomes "Fatoumata puts up a second awning. …". Pick Fatoumata, and press the middle of "Her page in the book" on her card.
- **Right answer:** the button can be read, and the book opens at Fatoumata's page. README.md says that the button on her card leads there.
- **What it did:** "The book" lies over 86 × 18 of that button's 143 × 26 pixels, including its middle, and the book opens at "Round 1". The button's right end still works.
- **Elsewhere:** it's covered in the same way at 844 × 390 and 667 × 375, on Fatoumata's and Djénéba's cards after week 3's purchase. A shorter window is worse. At 844 × 340, the wrong page opens from Aminata's card after week 1's purchase. After week 13's, "The book" covers part of every card's buttons but Fatoumata's, including the start of "Ask Aminata to swap turns", and the headline covers both of hers.

### For the owner to decide

README.md allows each of these, and I saw each one.

- **A swap made by mistake can't always be taken back.** Have Nana ask Aminata, and then Awa ask Nana. Aminata's card loses its button, and doesn't say why. It also goes when the pot is taken, which at 10× is about a second after the page opens. Should the card say why?
- **The threads can join two women who are in their usual weeks.** Go on: have Nana ask Awa, and press "Take back the swap with Nana" on Aminata's card. The row is in the first order, but the threads join Nana and Awa, and neither has a button to end them.
- **In a browser without scroll anchoring, the book moves as it's read.** With that turned off, at 390 × 780, week 12's line slid down 134 pixels between weeks 7 and 8. With it on, what I was reading stayed still.
- **A very small phone can have no room for a picked woman.** At 320 × 568, in week 13, Mariam's card with four buttons is 325 pixels high, and her sign stays under it.

### What I tried

- **The built page, in Chromium with a software GPU.** I played 54 weeks of random swaps, with 79 taken back. Each press moved just its two women, no card covered a sign at 1280 × 800, each round named each woman once, and the book added up to 30,000.
- **Its edges:** 22 window sizes, a pinch and a tap, the keys, the row of turns through two rounds on a phone, a book left open, a lost GPU, no GPU, and seeds that are negative, huge, empty or not numbers. A double click on "Ask … to swap turns" makes one swap, and doesn't take it back.
- **The market, in tests that aren't committed.** Six seeds ran for 120 weeks each, with random swaps, takings back pressed twice, touches, chosen pots and window sizes. There was no panic, and no followed coin left home. On six more seeds, several hundred coins picked at random all got home within three weeks, and none that had a color lost it. On 60 seeds, each pot had one more color than the last, up to twelve.
- **The claims.** I planted five slips in a copy, and everything still proved. Three had the page pass on the wrong request: for a swap, for taking one back and for a pot. One wrote down the wrong colors for a pot. One had a woman who's short pay none of her own share. README.md now says that those jobs are only tested.

Nothing ran on a real GPU or phone, or in another browser.
