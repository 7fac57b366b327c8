# Reviews

## 2027-01-09, of 3c89c12

I found no wrong roll, score, forecast or count, and no lost move that a player could cause. There are two small bugs.

### Bugs

1. **On a stalled connection, the record doesn't fill in.**
   - Input: load the page with finished concerts saved. Then have the server accept requests without answering, as a weak signal does, and open "Your concerts".
   - Right: the figures and counts come within seconds. The page has all that it needs, and README.md says that it does the work itself when offline. If the request fails outright, 200 concerts take 3 s.
   - Seen: after 90 s it still said "Working out your record… 200 to go". In a second try, with the ticket's six concerts, the server recovered after 3 s and I reopened the list. Five rows filled in, but 20 s later choir 1 still had "…" and there were no counts. They came when the server dropped the first request, after 100 s.
2. **On a touch phone that's 320 pixels wide, a finished concert scrolls sideways.**
   - Input: at 320 by 568 with touch, open choir 13, sing the final chord, and press Skip. Choirs 1 and 28 do the same.
   - Right: the page fits, as it does during a concert, and as the tests ask at that width.
   - Seen: the page is 332 pixels wide, and "Challenge a friend" and "Go over both concerts" run off its right edge. It fits at 340, and at 320 with a mouse.

### For the owner to decide

README.md names each of these limits. I tried them, and they could hurt a player.

- **A full diary loses a finished concert to one that was never played.** With choirs 1 to 200 saved, give a peppermint in choir 201 and take it back. Choir 1 is gone without warning, "behind in 187" becomes 186, and choir 201 is listed with six yawns left.
- **One damaged move hides every concert, with no message.** I changed a saved `"yawn":7` to `"yawn":20` by hand, and a list of seven was empty. The next move began a new diary. The old text stays in storage, but the page has no way back to it.
- **With storage full, a reload takes back a yawn,** whose roll is then known. The page did warn that it couldn't save.

### What I tried

All of it was on the built page, in Chromium, with mouse and key events or emulated touch.

- **A separate model of the rules,** given the real rolls and the trials, on 200 random saved concerts with peppermints and early endings. Every score and longest chain matched. Each row agreed with its verdict, the counts with the rows, and both concerts' totals added up. On 252 lines of notes, the chains, forecasts, best choices and points passed up matched too, but for one exact half that README.md lets go either way.
- **The list:** the ticket's figures, every column sorted both ways with unfinished concerts, the 201st concert, all 200 rows by scrolling and by Tab, ten phone sizes, and a worker's script that's missing, slow or an HTML page.
- **Doing things twice, or at the wrong time:** double presses, a held Enter, Y and P under each dialog, Back with a question open, and 14 odd addresses.
- **Saving:** killing the browser with two tabs playing, and coming Back to a concert that another tab had moved on. Two tabs that yawned in the same millisecond lost one move, which no player could do. At 5 ms apart, both were kept.
- **The banner,** which cleared every singer at 14 window sizes.
- **A processor slowed six times,** with 200 six-yawn concerts. The list's longest pause was 0.5 s, and it filled in within 9 s. Opening a finished concert paused the page for 0.9 s.

I didn't try another browser, a real phone, midnight or the sound.

### What the claims permit

In a copy, two slips in notes.stet each passed `stet prove`: judging a line by the last singer of its chain, which is hindsight, and swapping the total forecast with the total luck. notes.tests catches both. README.md now says that these are only tested.
