# Contagious Dice

A reroll game on a choir of twenty dice. Each of the four rows scores for its best match or run, and you have six yawns to improve them. But yawns are catching: a neighbor who shows the number that was just rolled rerolls too, and may pass it on. Three peppermints protect the dice that you care about. At the final chord the page scores the rows, replays the longest chain, and compares you with a computer understudy that conducted the same choir.

Press a singer to see the odds, and press again to make them yawn. The arrows, Y and P do the same from the keyboard, and a right-click gives a peppermint. There's a new choir each day, and `?choir=26` in the address opens the same dice for anyone.

    stet run --watch    # serves it at http://127.0.0.1:8080
    stet test           # some tests need Chromium
    stet prove
    stet release        # writes the site to site/dist

It's written in Stet, whose pages are experimental. It has been tried only in Chromium.

## The rules that it keeps

**Proved,** for every choir and every roll:

- No die rerolls more than once in a yawn, and every yawn dies out.
- A protected die never rerolls, whatever move is made.
- A die catches a yawn only from a neighbor who has just rolled its number. Every unprotected neighbor who shows that number does catch it, unless they already have.
- Dice yawn in the order that they caught it. Those who caught it together go above, left, right and then below.
- A yawn starts at the chosen die, and changes only the dice in its chain. No other move changes a number.
- A concert has at most six yawns and three peppermints, and nothing changes once it's over. Until then, any unprotected die can be made to yawn. A peppermint comes or goes only where it's asked to.
- A row scores the best harmony that it holds, and the score is the sum of the four rows.
- The chain that's picked for the replay rerolled the most dice, and is the earliest if there's a tie.
- No trial rerolls a protected die.

**Kept by how the code is arranged, and tested:** the risk shading neither reveals nor alters the real rolls. Those depend only on the choir's number and which yawn it is, and the function that makes them is private to game.stet. The forecast is given just the visible dice and peppermints, and has 600 trials of its own. The rolls aren't secret from someone who reads the code, or who plays the same choir in another browser.

**Only tested:** all that the page draws and says, including the replay. Also which row and column each seat is in, how close the forecast is, the fairness of the dice, when a peppermint may be given or taken back, which dice are lit, the understudy, and saving. The tests check the notes' pitches and that every sound plays without an error, but nobody has listened to them.

## Where the brief was silent

- Neighbors share a side, so a yawn never goes diagonally or round the end of a row.
- The order of a row's dice doesn't matter. The page lists what each harmony is worth.
- A peppermint can be taken back until the next yawn, and after that it lasts for the concert. A protected die can't be chosen to yawn either.
- You can sing the final chord early. If nobody has yawned, there's no replay.
- A chain's length is how many dice it rerolled, counting every branch.
- Each choir is played once in a browser. Moves are saved as they're made, so a reload can't take back a roll. The latest 200 concerts are kept.

## The code

It's all in site/src, where a file's tests and styles are beside it.

| | Files |
|-|-|
| The rules, with no vars or views | choir, chain, scoring, game, forecast, understudy, diary |
| Plain helpers for the page | playback, words, cast, keys |
| The state | concerts (what's open and saved), session (the player's choices), show (animation), sound |
| The views | app, stage, singer, die, trail, scoreboard, podium, outlook, chart, program, review, help, history |

The page uses Stet's look, icons, dialog, toasts, shortcuts and list_keys, and extra/data_table for past concerts. The scoring chart and the program are short lists in a fixed order, with no column headings and nothing to sort, so they don't use data_table. There are no tooltips, since the forecast has a panel of its own that works by touch too.
