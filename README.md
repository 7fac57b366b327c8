# Contagious Dice

A reroll game on a choir of twenty dice. Each of the four rows scores for its best match or run, and you have six yawns to improve them. But yawns are catching: a neighbor who shows the number that was just rolled rerolls too, and may pass it on. Three peppermints protect the dice that you care about. At the final chord the page scores the rows, replays the longest chain, and compares you with a computer understudy that conducted the same choir.

Press a singer to see the odds, and press again to make them yawn. The arrows, Y and P do the same from the keyboard, and a right-click gives a peppermint. From 320 pixels wide up, with touch or a mouse, nothing has to be scrolled sideways. There's a new choir each day, and `?choir=26` in the address opens the same dice for anyone.

    stet run --watch    # serves it at http://127.0.0.1:8080
    stet test --scripts # some tests need Chromium, and the scripts need Python
    stet prove
    stet release        # writes the site to site/dist

It's written in Stet, whose pages are experimental. It has been tried only in Chromium.

## Going over a concert

Once your concert is over, there are notes on it and on the understudy's, even if it was saved before there were notes. Each yawn has a line, and so does a final chord that was sung early.

- A line's **forecast** is the average change that the page shows for that singer, with the dice and peppermints of that moment, to a tenth. Its **luck** is the real change less the forecast.
- Its **best choice** has the highest forecast, by the tenths that show, among every unprotected singer and the final chord, whose forecast is 0. A tie goes to the choice that was made, or else to the first singer from the top left, with the final chord last. The **points passed up** are the best forecast less the line's own.
- There's no hindsight: a forecast, a best choice and the points passed up depend only on what showed then, and on the choice made.
- The score as dealt, plus the total forecast, plus the total luck, is exactly the final score, in the figures that show.
- Nothing of the notes or the understudy's concert shows until your own concert with that choir is over.

Press a line to **look back** at the page as it stood then. You can see any unprotected singer's forecast, play that yawn's chain, step to the line before or after, or return to your own final chord. Looking back never changes a concert, and it ends if you reload or open another choir. Its banner covers no singer's face or die.

## Your record

"Your concerts" lists every saved concert, with the latest first. After your score come the understudy's with that choir, and your **lead**, which is your score less the understudy's. Both sort as numbers. Above the list is the count of those in which you're ahead, behind and level.

- The list never disagrees with the verdict that a concert gives, and the counts agree with the rows.
- An unfinished concert has a dash for both figures, since the understudy's score would hint at the rolls to come. It isn't counted, and it goes last when you sort by either.
- The figures fill in after the list opens, from the latest concert on. There are no counts until every finished concert has its figures, nor for an empty list.
- Opening or sorting the list changes no concert, nor which one is forgotten next.

## Limits

- **The best choice looks one yawn ahead, and doesn't judge where peppermints went.** It goes by the trials, which can misjudge two close choices.
- **Friends share the rolls.** They follow from the choir's number, so anyone can learn them in a private window, or from the code, and then play a perfect concert.
- **The latest 200 concerts are kept.** Even a peppermint that's taken back saves a concert, and so can push out the oldest. One that's forgotten, even unfinished, can be played afresh with its rolls known. So can one whose moves couldn't be saved because storage was full, which the page does report, and a reload then takes back a yawn.
- **The understudy's scores aren't saved.** The list works them out again after a reload, in a worker. If the worker can't be loaded, or takes two seconds to answer, the page does the work itself until the next reload. For 200 concerts that took about three seconds on a desktop, with the worker or without, and five when the server had stalled.
- **A damaged concert is left out, so its choir can be played again,** with its rolls known. The other concerts are kept in their order, unless the saved text can't be read at all, as when it's cut short, and then the page starts afresh. Either way it says so until a later move has been saved, and the latest damaged text stays in storage. Damage that still reads as a concert isn't noticed. The page itself never writes any.
- **A reload after midnight opens the new day's choir,** at the plain address. An unfinished concert is still in "Your concerts".
- **A note that has begun may finish,** even after Mute or Skip. The final chord rings on for up to 2.6 seconds.

## The rules that it keeps

These are **proved,** for every choir and every roll. They're about what the game works out, and what the page then draws is only tested.

**Yawns and peppermints**

- No die rerolls more than once in a yawn, and every yawn dies out.
- A protected die never rerolls. Once a yawn has followed its peppermint, it keeps the peppermint and its number for the rest of the concert.
- A die catches a yawn only from a neighbor who has just rolled its number, where neighbors share a side in four rows of five. Every unprotected neighbor who shows that number does catch it, unless they already have.
- Dice yawn in the order that they caught it. Those who caught it together go above, left, right and then below.
- A yawn starts at the chosen die, and changes only the dice in its chain. No other move changes a number.
- A real roll depends only on the choir's number, which yawn it is and the seat, so no forecast can alter it.

**A concert**

- It has at most six yawns and three peppermints. It ends at the sixth yawn or when you ask, and then nothing changes.
- Until then, any unprotected die can be made to yawn, or be given a peppermint if one is left. A peppermint comes or goes only when you ask, and can be taken back only until the next yawn.
- The diary, which holds your saved concerts, records a move exactly when these rules allow it. A concert that's rebuilt from the diary follows the same rules.
- A move changes no other concert, except that a full diary forgets the one whose last move is oldest.
- A row scores the best harmony that it holds, and twenty dice score the sum of their four rows. What each harmony is worth, and that the right dice are scored, is only tested.
- The replay is of the chain that rerolled the most dice, or the earliest if there's a tie. It follows the final chord, even an early one, unless the show is cut short or nobody has yawned. What cuts it short, and that it steps through every row and every die, is only tested.
- While a chain plays, the peppermints are those of that moment, and each die keeps its old number until it lands.

**Forecasts and notes**

- A forecast depends only on the dice and peppermints that show, so two concerts that look alike get the same one, whatever rolls they have in store. It never gives a protected die any risk.
- A die's risk is the share of the 600 trials in which it rerolled, to within a percentage point. Each trial follows the rules of a real yawn, and its change in score counts the whole chain. Averaging those changes, and rounding to a tenth, is only tested.
- A concert has notes exactly when it's over. They have a line for each yawn, in order, and one for an early final chord, each with the dice and peppermints of that moment.
- A line's forecast and best choice depend only on those dice and peppermints, and on the choice that the line names. That it names the singer you chose is only tested.
- No unprotected singer has a higher forecast than the best choice, nor has the final chord. Ties go as "Going over a concert" says, so nothing is called better than your choice unless its forecast is higher.
- A yawn's luck is its real change less its forecast. The score as dealt, plus the total forecast and the total luck, is exactly the final score. That each total is the sum of its own column is only tested.

**The understudy and your record**

- The understudy plays a whole concert of allowed moves with your choir, and picks each from the dice and peppermints that show at the time.
- Its concert and its score are kept from you until yours is over, even if you're playing a forgotten choir again.
- The list and the verdict go by the same score for the understudy, and a row's lead is your score less that one.
- There are counts exactly when every finished row has the understudy's score. They count the rows in which you're ahead, behind and level, and with the unfinished ones they add up to all the rows.

**Checked by the compiler:** the forecast, the judging of a choice and the understudy's choice of move never call the function that makes the real rolls. Only diary.stet and the understudy can play a game, and only diary.stet can build a diary's entries. While the page runs, only the real rolls start a seeded generator, and only a move or the mute button writes to Stet's storage. The page makes no request of its own, and only `results.score_from_worker` waits for a worker. These limits are in package.stet and at the top of app.stet. They trust game.stet, diary.stet, understudy.stet, `concerts.play` and `sound.toggle`, so code that's added there could still see the rolls to come. So could code that works out the generator's numbers by hand.

**Where the proofs stop.** They don't rule out a panic or a hang, and those about the show rely on Stet's experimental model of a page. Nor do they say that the page hands the rules the right concert, move, line or step of a chain, or that it starts the show. That's the work of concerts.stet, session.stet, aim.stet, actions.stet and history.stet, and it's only tested. The tests play whole concerts on the page, and compare each step of every yawn and of the replay with the rules' own answer. They also check that every singer's forecast follows from what's on the stage, before each of one concert's six yawns and in one look back.

**Also only tested:**

- Playing: whom each key acts on, which dice are lit, and the layout, from 320 to 1,500 pixels wide.
- The dice: that they're fair, that a choir's number keeps its rolls from one version to the next, and how close the trials come to the true odds.
- The notes: that they round as the podium does (for every possible average), the points passed up, which peppermints a line calls new, and looking back.
- Your record: how well the understudy plays, that the verdict's words match the list's lead, the list's order, and that its figures fill in while it stays usable (test/full_diary.py uses a real worker, and test/stalled.py a server that stops answering).
- Saving in the browser, for which test/crash.py kills a real one, and that a damaged concert costs no other.
- Sound: the pitches, and that every sound plays without an error. Nobody has listened to it.

## Where the brief was silent

- Neighbors share a side, so a yawn never goes diagonally or round the end of a row.
- The order of a row's dice doesn't matter. The page lists what each harmony is worth.
- A peppermint can be taken back until the next yawn, and after that it lasts for the concert. A protected die can't be chosen to yawn either.
- You can sing the final chord early. If nobody has yawned, there's no replay.
- A chain's length is how many dice it rerolled, counting every branch.
- Each choir is played once in a browser. Moves are saved as they're made, so neither a reload nor a crash takes back a roll. The latest 200 concerts are kept, and a new choir is never one of those.
- Moving the pointer on a singer shows their forecast. But if it only stirs on the singer who has just yawned, the trail stays in view.
- Y acts on the singer whose forecast is showing. P acts on the one under the pointer, however the pointer got there. A chosen singer comes first for both, until the pointer moves on another.
- A yawn, the final chord, a replay and a look back each scroll the stage into view. Another tab stops one only by changing the same concert.
- The notes appear once the rows have been scored, as the replay begins.
- A chain that's played in a look back stays on its last frame, with that yawn spent. Pointing at or choosing a singer brings back the dice from before it. Replay ends a look back.
- An average that's exactly halfway between two tenths may show as either, and the notes use the one that the podium showed.

## The code

It's all in site/src, where a file's tests and styles are beside it.

| | Files |
|-|-|
| The rules, with no vars or views | choir, chain, scoring, game, forecast, shading, choices, notes, understudy, record, diary |
| Plain helpers for the page | playback, words, cast, keys |
| The state | concerts (what's open and saved), session (the player's choices, and any look back), show (animation), sound |
| The views | app, stage, singer, die, trail, scoreboard, podium, outlook, chart, program, review, notebook, look_back, help, history |

The page uses Stet's look, icons, dialog, toasts, shortcuts and list_keys, and extra/data_table for past concerts and the notes. The two concerts' notes are there to be compared, so they show together, and not in tabs. The scoring chart and the program are short lists in a fixed order, with no column headings and nothing to sort, so they don't use data_table. There are no tooltips, since the forecast has a panel of its own that works by touch too.
