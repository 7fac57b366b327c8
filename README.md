# Contagious Dice

Contagious Dice is a reroll game that you play in a browser. You conduct a choir of twenty dice, which sit in four rows of five, and each row scores for its best match or run. You have six yawns to improve the choir, and each rerolls one singer. But yawns are catching: a neighbor who shows the number that was just rolled rerolls too. Three peppermints protect the dice that you care about. At the end, the page compares you with the understudy, a computer that conducted the same choir.

## Starting it

The game is written in Stet. Run this at the top of the project, and open http://127.0.0.1:8080.

    stet run --watch

You can play with a mouse, the keyboard or touch. In any window from 320 pixels wide up, nothing has to be scrolled sideways.

## A first concert

1. Open http://127.0.0.1:8080/?choir=26. From the top row down, the dice are 23221, 46232, 66623 and 16544, which score 28.
2. Press Alba, the middle singer of the second row. The podium, which is the panel with the buttons, shows that her yawn is worth +5.8 on average.
3. Press her again. When the yawn has died out, the podium says "Alba rolled a 6, and it spread to Amara, Toby, Sunny and Tariq. You gained 4 points." The dice are now 21221, 43632, 61623 and 16544, which score 32.
4. Press "Sing the final chord now", and then "Sing it". The page scores the rows and replays your yawn. It then says that the understudy won by 26, and "The longest chain was Alba’s, on yawn 1, with 5 dice."

A choir can be played only once in each browser, so use a private window to try this again.

## The rules

A rule that ends in **(proved)** has been proved for every choir and every roll. The other rules are only tested. [How it's checked](#how-its-checked) says where the proofs stop.

### Scoring

A row scores the best harmony that it holds, in whatever order its dice are, and the choir scores the sum of its four rows. **(proved)**

| Harmony | Dice | Points |
|-|-|-|
| Unison | Five alike | 50 |
| Quartet | Four alike | 30 |
| Full scale | A run of five | 25 |
| Full house | A trio and a pair | 20 |
| Melody | A run of four | 14 |
| Trio | Three alike | 10 |
| Two duets | Two pairs | 7 |
| Phrase | A run of three | 4 |
| Duet | A pair | 2 |

The dice that make a row's harmony are lit.

### Yawns

The dice that one yawn rerolls are its **chain**.

- Until the concert ends, you can make any singer yawn who has no peppermint. **(proved)**
- A yawn starts at that singer, and changes only the dice in its chain. No other move changes a number. **(proved)**
- A die catches a yawn only from a neighbor who has just rolled its number. Every unprotected neighbor who shows that number does catch it, unless they already have. **(proved)**
- Neighbors share a side, so a yawn never goes diagonally or round the end of a row. **(proved)**
- Dice yawn in the order that they caught it. Those who caught it together go above, left, right and then below. **(proved)**
- No die rerolls more than once in a yawn, and every yawn dies out. **(proved)**
- While a chain plays, the peppermints are those of that moment, and each die keeps its old number until it lands. **(proved)**

### Peppermints

- Until the concert ends, you can give each of your three peppermints to any die that has none. A peppermint comes or goes only when you ask. **(proved)**
- A die with a peppermint is protected, and never rerolls. **(proved)**
- You can take a peppermint back until the next yawn. After that, the die keeps the peppermint and its number for the rest of the concert. **(proved)**

### Forecasts

Before you spend a yawn, the page tries it 600 times with rolls of its own, and shows you a **forecast**. The podium gives the average change in score for each number that the singer might roll, and for all of them together. Blue shading gives each other die's risk of catching the yawn.

- Each trial follows the rules of a real yawn, and its change in score counts the whole chain. **(proved)**
- A die's risk is the share of the trials in which it rerolled, to within a percentage point. A protected die never has any risk. **(proved)**
- A forecast depends only on the dice and peppermints that show. So two concerts that look alike get the same one, whatever rolls they have in store. **(proved)**
- A real roll depends only on the choir's number, which yawn it is and the seat, so no forecast can alter it. **(proved)**
- Averages are shown to a tenth. One that's exactly halfway between two tenths may show as either.

### The controls

| To | With a mouse or a finger | With the keyboard |
|-|-|-|
| Choose a singer, and see their forecast | Press them. | Tab to the choir, and use the arrows, Home and End. Escape chooses nobody. |
| Make them yawn | Press them again, or use the podium's button. | Press Y. |
| Give a peppermint, or take it back | Right-click them, or use the podium's button. | Press P. |
| Read the rules | Press "How to play". | Press ?. |

- Moving the pointer on a singer shows their forecast too. But pointing at a protected singer leaves the chosen one's in view, and if the pointer only stirs on the singer who has just yawned, the arrows of that chain stay in view.
- Y acts on the singer whose forecast is showing. P acts on the one under the pointer, however the pointer got there. A chosen singer comes first for both, until the pointer moves on another.
- A yawn, the final chord, a replay and a look back each scroll the stage into view. Another tab stops one only by changing the same concert.

### The final chord

- A concert ends at the sixth yawn, or earlier if you ask for the final chord, and then nothing changes. **(proved)**
- The page then scores the rows and replays the longest chain, unless the show is cut short or nobody has yawned. **(proved)**
- The longest chain is the one that rerolled the most dice, counting every branch, or the earliest if there's a tie. **(proved)**
- The understudy plays a whole concert of allowed moves with your choir, and picks each from the dice and peppermints that show at the time. **(proved)**
- Its concert and its score would hint at the rolls to come. So they're kept from you until your concert is over, even if you're playing a forgotten choir again. **(proved)**

### The notes

The **notes** go over your concert and the understudy's, and tell choices apart from luck. They appear below the stage as the replay begins, and whenever you open a finished concert, even one that was saved before there were notes.

Each choice has a line. The line's forecast is the average change that the podium shows for that singer, rounded in the same way, and the final chord's forecast is 0.

- A concert has notes exactly when it's over. They have a line for each yawn, in order, and one for an early final chord, each with the dice and peppermints of that moment. **(proved)**
- A yawn's **luck** is its real change in score, less its forecast. **(proved)**
- A line's **best choice** has the highest forecast, by the tenths that show, among every unprotected singer and the final chord. A tie goes to the choice that was made, or else to the first singer from the top left, with the final chord last. **(proved)**
- There's no hindsight: a line's forecast and best choice depend only on its dice and peppermints, and on the choice that it names. **(proved)**
- The **points passed up** are the best choice's forecast, less the line's own.
- The score as dealt, plus the total forecast and the total luck, is exactly the final score. **(proved)**

Press a line to **look back** at the page as it stood then, under a banner that covers no singer's face or die. You can see any unprotected singer's forecast, step to the line before or after, or play that yawn's chain. The chain stays on its last frame, with that yawn spent, until you point at or choose a singer. Looking back never changes a concert. It ends when you return to your own final chord, watch the replay, reload or open another choir.

### Choirs, and what's saved

There's a new choir each day. A number from 1 to 99,999,999 in the address, as in `?choir=26`, opens the same dice for anyone. "New choir" draws one that you haven't saved.

Your browser keeps your concerts in a **diary**. Moves are saved as they're made, so neither a reload nor a crash takes back a roll.

- The diary records a move exactly when the rules allow it, and a concert that's rebuilt from the diary follows the same rules. **(proved)**
- A move changes no other concert, except that the diary holds 200, and a full one forgets the concert whose last move is oldest. **(proved)**
- If a saved concert is damaged, it's left out, and the others are kept in their order. If the saved text can't be read at all, as when it's cut short, the page starts afresh, or from an earlier version's diary if the browser has one. Either way it says so until a later move has been saved, and the latest damaged text stays in storage.

### Your record

"Your concerts" lists every saved concert, with the latest first. Above the list is your **record**, which counts the concerts in which you're ahead of the understudy, behind and level.

- The list and a concert's own verdict go by the same score for the understudy, and your **lead** is your score less that one. **(proved)**
- There are counts exactly when every finished concert in the list has the understudy's score. They agree with the list, and with the unfinished concerts they add up to all of it. **(proved)**
- The understudy's scores and your leads fill in after the list opens, from the latest concert on. An empty list has no counts.
- Both sort as numbers. An unfinished concert has a dash for both, and goes last when you sort by either.
- Opening or sorting the list changes no concert, nor which one is forgotten next.

## Limits

- **The best choice looks one yawn ahead, and doesn't judge where peppermints went.** It goes by the trials, which can misjudge two close choices.
- **Friends share the rolls.** Anyone can learn a choir's rolls in a private window, or from the code, and then play a perfect concert.
- **A concert that's forgotten or damaged can be played afresh,** with its rolls known, even if it was unfinished. Even a peppermint that's taken back saves a concert, and so can push out the oldest.
- **If storage is full, a reload takes back the moves that couldn't be saved,** whose rolls are then known. The page does say that it couldn't save.
- **Damage that still reads as a concert isn't noticed.** The page itself never writes any.
- **The understudy's scores aren't saved.** The list works them out again after a reload, in a worker. If the worker can't be loaded, or takes two seconds to answer, the page does the work itself until the next reload. A full diary took about three seconds on a desktop, with the worker or without, and five when the server had stalled.
- **A reload after midnight opens the new day's choir,** at the plain address. An unfinished concert is still in "Your concerts".
- **A sound that has begun may finish,** even after Mute or Skip. The final chord rings on for up to 2.6 seconds.
- **The game has been tried only in Chromium,** and Stet's pages are experimental.

## How it's checked

    stet prove
    stet test --scripts

Some of the tests need Chromium, and the scripts need Python too.

**The proofs are about what the game works out.** What the page then draws is only tested. They don't rule out a panic or a hang, and those about the final chord's show rely on Stet's experimental model of a page. Nor do they say that the page hands the rules the right concert, move, line or step of a chain, or that it starts the show. That's the work of the state's files and history.stet. To test it, whole concerts are played on the page, and each step of every yawn and of the replay is compared with the rules' own answer. The tests also check that every singer's forecast follows from what's on the stage, before each of one concert's six yawns and in one look back.

**These things are close to a proved rule, but are only tested:**

- The tests check what each harmony is worth, and that the right dice are scored.
- They check that the dice are fair, and that a choir's number keeps its rolls from one version to the next.
- They check how close the trials come to the true odds, how their changes are averaged, and how every possible average is rounded.
- They check what cuts a show short, and that it steps through every row and every die.
- They check that a line of the notes names the singer you chose, which peppermints it calls new, and that each total is the sum of its own column.
- They check how well the understudy plays, and that the verdict's words match the list's lead.

The layout is tested from 320 to 1,500 pixels wide. The tests of sound check the pitches, and that every sound plays without an error, but nobody has listened to it.

**The compiler checks who can see the rolls to come.** The forecast, the judging of a choice and the understudy's choice of move never call the function that makes the real rolls. Only diary.stet and the understudy can play a game, and only diary.stet can build a diary's entries. While the page runs, only the real rolls start a seeded generator, and only a move or the mute button writes to Stet's storage. The compiler also checks that the page makes no request of its own, and that only `results.score_from_worker` waits for a worker.

These limits are in package.stet and at the top of app.stet. They trust game.stet, diary.stet, understudy.stet, `sound.toggle` and `concerts.play`, which saves through damage.stet. So code that's added there could still see the rolls to come, and so could code that works out the generator's numbers by hand.

## The code

The page is in site/src, where a file's tests and styles are beside it. The shared styles are in site/style.css, and `stet release` writes the site to site/dist.

| Part | Files | What they do |
|-|-|-|
| The rules, which have no vars or views | choir, chain, scoring, game | They play a concert. |
| | forecast, shading | They run the trials. |
| | choices, notes, understudy, record | They judge a concert, and compare it with the understudy's. |
| | diary | It holds the saved concerts, and reads them from a text. |
| Plain helpers | playback, words, cast, keys | They give a chain's frames, the sentences, the singers and the keys. |
| The state | address | It picks the choir from the address and the date. |
| | concerts | It keeps the diary in storage, and plays a move. |
| | damage | It reports and backs up saved text that can't be read. |
| | results | It has the notes and the understudy's scores, and runs the worker. |
| | session | It says what the stage is showing. |
| | aim | It says whom the podium is talking about, and whom the keys act on. |
| | actions | It makes the player's moves, and starts a replay or a look back. |
| | show, sound | They play out what has already been decided. |
| The views | app, stage, singer, die, trail, scoreboard, podium, outlook, chart, help | They draw a concert as it's played. |
| | program, review, notebook, look_back, history | They draw the final chord, the notes and the record. |
| Shared tests | helpers.tests, page_helpers.tests | They have choir 1's rolls, and the steps that the tests share. |
| | layout.tests | It checks that nothing scrolls sideways. |
| The scripts in test/ | crash.py, full_diary.py, stalled.py | They kill a real browser, fill in the record with a real worker, and stall the server. |
| | harness.py | It serves the site and drives Chromium for them. |

The page uses Stet's look, icons, dialog, toasts, shortcuts and list_keys, and extra/data_table for the record and the notes. The two concerts' notes are there to be compared, so they show together, and not in tabs. The scoring chart and the program are short lists in a fixed order, with no column headings and nothing to sort, so they don't use data_table. There are no tooltips, since the forecast has a panel of its own that works by touch too.
