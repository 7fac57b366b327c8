# Reviews

## 2027-01-09, of 3c89c12

I found no wrong roll, score, forecast or count, and no lost move that a player could cause. There are two small bugs.

### Bugs

1. **On a stalled connection, the record doesn't fill in.**
   - Input: load the page with finished concerts saved. Then have the server accept requests without answering, as a weak signal does, and open "Your concerts".
   - Right: the figures and counts come within seconds. The page has all that it needs, and README.md says that it does the work itself when offline. If the request fails outright, 200 concerts take 3 s.
   - Seen: after 90 s it still said "Working out your record… 200 to go". In a second try, with the ticket's six concerts, the server recovered after 3 s and I reopened the list. Five rows filled in, but 20 s later choir 1 still had "…" and there were no counts. They came when the server dropped the first request, after 100 s.
2. **On a touch phone that's 320 pixels wide, a finished concert scrolls sideways.**
   - Input: at 320 by 568 with touch, open choir 13, sing the final chord, and press Skip. Choirs 1 and 28 do the same.
   - Right: the page fits, as it does during a concert, and as the tests ask at that width.
   - Seen: the page is 332 pixels wide, and "Challenge a friend" and "Go over both concerts" run off its right edge. It fits at 340, and at 320 with a mouse.

### For the owner to decide

README.md names each of these limits. I tried them, and they could hurt a player.

- **A full diary loses a finished concert to one that was never played.** With choirs 1 to 200 saved, give a peppermint in choir 201 and take it back. Choir 1 is gone without warning, "behind in 187" becomes 186, and choir 201 is listed with six yawns left.
- **One damaged move hides every concert, with no message.** I changed a saved `"yawn":7` to `"yawn":20` by hand, and a list of seven was empty. The next move began a new diary. The old text stays in storage, but the page has no way back to it.
- **With storage full, a reload takes back a yawn,** whose roll is then known. The page did warn that it couldn't save.

### What I tried

All of it was on the built page, in Chromium, with mouse and key events or emulated touch.

- **A separate model of the rules,** given the real rolls and the trials, on 200 random saved concerts with peppermints and early endings. Every score and longest chain matched. Each row agreed with its verdict, the counts with the rows, and both concerts' totals added up. On 252 lines of notes, the chains, forecasts, best choices and points passed up matched too, but for one exact half that README.md lets go either way.
- **The list:** the ticket's figures, every column sorted both ways with unfinished concerts, the 201st concert, all 200 rows by scrolling and by Tab, ten phone sizes, and a worker's script that's missing, slow or an HTML page.
- **Doing things twice, or at the wrong time:** double presses, a held Enter, Y and P under each dialog, Back with a question open, and 14 odd addresses.
- **Saving:** killing the browser with two tabs playing, and coming Back to a concert that another tab had moved on. Two tabs that yawned in the same millisecond lost one move, which no player could do. At 5 ms apart, both were kept.
- **The banner,** which cleared every singer at 14 window sizes.
- **A processor slowed six times,** with 200 six-yawn concerts. The list's longest pause was 0.5 s, and it filled in within 9 s. Opening a finished concert paused the page for 0.9 s.

I didn't try another browser, a real phone, midnight or the sound.

### What the claims permit

In a copy, two slips in notes.stet each passed `stet prove`: judging a line by the last singer of its chain, which is hindsight, and swapping the total forecast with the total luck. notes.tests catches both. README.md now says that these are only tested.

## 2027-01-09, a second look, of 71b5941

The code is the same as above, so that review's two bugs are still open. I looked where it didn't, and found no wrong roll, score or count, and no lost move that a player could cause. There are two more small bugs.

### Bugs

1. **P ignores the singer under the pointer, if the pointer got there during a yawn.**
   - Input: in choir 1, with a mouse, make Alba yawn. While she's yawning, move the pointer to Toby. When the yawn is over, move it about on Toby, and press P.
   - Right: Toby gets a peppermint, since README.md says that "P acts on the one under the pointer". He does if the pointer arrives after the yawn.
   - Seen: nothing happens, and three peppermints are left. Pointing at him shows no forecast either, so Y does nothing too. A right-click on the same spot does give him the peppermint.
2. **On a tablet held sideways, the notes' last column is cut off.**
   - Input: at 1180 by 820 with touch, play the ticket's choir 28 (Bo, Sunny, Theo, Selma, the final chord), and press "Go over both concerts".
   - Right: every line shows its points passed up, as it does at 1024 by 768. notebook.tests asks that the notes "fit any window".
   - Seen: your "Passed up" column looks empty, and the understudy's shows only part of each first digit. The tables are 34 and 26 pixels too wide, and each has to be scrolled sideways. Choirs 1 and 87 lose less. It also happens at 1194 by 834 and 1280 by 800 with touch, while a mouse loses 3 pixels at most.

**The first review's bug 2 can also happen during a concert.** At 320 by 568 with touch, give all three peppermints in choir 1, and choose Amara. The page is then 343 pixels wide, and "No peppermints left" runs off its edge.

### For the owner to decide

- **The notes can mark down the choice that's really best.** README.md says that how close the trials come to the true odds is only tested. I compared every opening forecast of choirs 1 to 100 with 120,000 trials of a separate model. They were out by 0.14 points on average, and by 0.8 at worst. In 8 choirs, a worse singer had the highest forecast. In choir 8, Asha shows +7.2 and Basil +7.1, though they're worth about +6.7 and +7.4.

### What I tried

Apart from the dice, it was all on the built page, in Chromium.

- **About 4,100 random steps in pairs of tabs,** with mouse, keys and touch, at four sizes, with Back, Forward, reloads and look backs. No move was lost or made twice, every row scored rightly, no protected die was shaded, and no notes showed early. All 222 comparisons with a freshly loaded tab agreed.
- **Midnight,** with a moved clock, in four time zones: a new year, a leap day, both changes of summer time, and a reload on the next day.
- **Sound,** by measuring the output: it plays, the final chord doesn't clip, and Mute in another tab stops it. I didn't listen.
- **Saving:** storage that's blocked, cleared under an open page, or full and then freed; a frozen tab; and killing the browser as little as 0.15 s after a yawn. Each killed yawn came back, within 0.25 s of the page's first frame. A yawn that a script made in that gap was dropped for the restored ones, but no player is that quick.
- **The dice of 1,000 choirs in a row,** with all their rolls. They're fair, and show no link between turns, nearby seats or nearby choirs.
- **Other settings:** a subfolder, plain HTTP, Arabic and German locales, high contrast, Caps Lock, and 19 window sizes.
- **Stray presses:** a double press on Skip or on a dialog's button over the chosen singer, and a held Enter on "Sing the final chord now". None made a move.

I didn't try another browser, a real phone or tablet, or a screen reader.
