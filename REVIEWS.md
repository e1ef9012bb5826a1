# Reviews

## 2027-01-09, at 5735142

One small bug was found. No wrong verdict, mark, count or peach was seen.

### What was tried

All of it was on the built page, in Chromium.

- About 70 random games, in both roles and in riddles, with some 200 hearings taken back, reloads and
  two tabs. After each step the ways, marks, threads and sticks were compared with a separate model,
  and so were the peaches at the end. The Old Gibbon always called the same pair again.
- The card and the prompt of every riddle, and of every trial in both roles, in 72 windows from 360
  by 600 to 3840 by 2160. Neither covered a face or a name.
- Holding U, Enter or Space on Take back, which took back one hearing. Double clicks on a speaker
  and on Name a witness, which cost nothing.
- Storage that's full, blocked or damaged, a frozen tab, and a tab brought back by the Back button.

### Bugs

1. **After leaving during a trial's last hearing, the page keeps opening at that solved trial.** No
   game or peach is lost.
   - Input: with nothing saved, open the trial of 9, type `a b c d e f g h e w a b c d g h i`, and
     leave the page while Elm and Iris are still speaking. Open it three times, making no move.
   - Right answer: the trial of 3, at least once the card has been seen. README.md says that the page
     opens at the game that was under way, or else at the first trial that's unsolved. It does open
     there if the hearing was allowed to end.
   - What it did: every visit opened the trial of 9, at "Sorted in 11 hearings".

### For the owner to decide

- **A tab that has missed another tab's moves can save over them, with no warning.** The trial of 15
  was saved with six hearings while a tab still showed one. Ask the Old Gibbon there cut the save to
  one hearing, and in the King's game a reply cut it to two. A yes to a Start over question that was
  already open, about three hearings, discarded all six. This was only seen by writing the save
  behind the tab's back. A frozen tab, and one brought back by Back, both caught up by themselves.
  Other browsers weren't tried.
- **One unreadable entry loses every saved game, and the page doesn't say so.** After one reply in
  the saved trial of 9 was changed by hand to an unknown word, the trial of 15 lost its four hearings
  too. The old text stays in the browser as `trials.unread`, but the page can't bring it back.
- **Pressing a monkey who's still speaking ends the hearing, and doesn't call it,** though the prompt
  says "You needn’t wait to call the next monkey." In the trial of 9, typing `a b a c d e` without
  waiting hears Cassia with Date, and not Almond with Cassia. That burns a stick, and taking it back
  costs a peach. It looks deliberate, as a guard against double clicks.
- **A double click on Take back takes back two hearings,** and nothing redoes one. That fits
  "pressing again takes back the one before", but a King who varies may not repeat his reply.
- **In a short, wide window the record is very small.** At 1024 by 600, a riddle that has been solved
  before leaves it 43 pixels, so it has to be scrolled about one hearing at a time.

## 2027-01-09, at 3461788

A second review of the same code, which looked where the first didn't. Two small bugs were found.
Neither gives a wrong answer or loses a peach.

### What was tried

All of it was on the built page, in Chromium.

- The page's words, in 291 random games in both roles and in riddles. A separate model checked each
  lesson, refusal and witness's reason, who's said to be exposed or cleared, the bands, the King's
  "leaves N ways", the Gibbon's promises and where the win slipped away. None was wrong.
- A trial of 15 with 87 hearings, and the hardest riddles' advice, on a processor slowed four times.
  No move or reload took a second.
- Phones held sideways, larger default fonts, dark mode, forced colors, and whether a press on a name
  reaches its own monkey.
- Presses as the last hearing ends, double clicks on the dialogs' buttons, keys behind a dialog or
  with Ctrl or Alt, and the notes that reach the browser's audio.
- A save in its form from before the riddles, storage that fills up during a game, and a crash.

### Bugs

1. **The card's buttons can be pressed before the card is visible, so a press on a monkey can wipe
   the finished game.**
   - Input: at 1280 by 800, open the trial of 9 and type `a b c d e f g h e w a b c d g h i`. Click
     once on Iris's face in the middle of the clearing, at (551, 363), just as the hearing ends by
     itself. It happened 50, 200 and 450 ms after the end. Clicking her to end the hearing, and again
     half a second later, does it too. A quick double click doesn't.
   - Right answer: the card, "Sorted in 11 hearings". Pressing a speaker only ends the hearing, and
     the player can't have chosen a button that hasn't been shown.
   - What it did: it pressed the unseen Play again. The trial went back to 11 of 11 sticks, its record
     was gone, and the card never appeared. The peaches were kept. A click a little lower pressed
     Next trial. The same happens at 390 by 664 with a tap on Elm's feet, and in the King's game,
     whose result isn't kept anywhere else.
2. **With a larger font set in the browser, the prompt and the card cover names.**
   - Input: set the browser's default font size to 20 (Large), and open riddle 12 at 901 by 600. Then
     open riddle 5, type `a d`, wait, and type `a w`.
   - Right answer: nothing is covered. README.md says so of any window that's at least 360 by 600.
   - What it did: the prompt hid the lower half of Ginger's name in riddle 12, and the card lay 7
     pixels over Bamboo's in riddle 5. With a font size of 24, both are worse at 1024 by 700, and the
     prompt clips names at 1280 by 720. With the usual 16, nothing was covered.

### For the owner to decide

- **A crash of the browser can lose the latest moves and peaches,** though README.md says that a
  hearing counts "whatever interrupts it". The trial of 9 was solved at three seconds a hearing, and
  the browser was killed a few seconds after the card. It came back with 2 of the 11 hearings and no
  peaches. Killed 70 seconds after the card, it kept the peaches. `stet doc storage` names this limit.
- **Finishing any game makes the page forget which other one was under way.** With the trial of 9 on
  its last hearing in one tab, a move was made in the trial of 15 in another. A reload there opened
  the trial of 3, although the latest move was in an unfinished game.
- **The King hears the judge's victory tune when he has failed,** as when the Old Gibbon sorts the
  trial of 3 with a stick to spare. README.md says that a tune matches what happened.
