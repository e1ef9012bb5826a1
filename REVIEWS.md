# Reviews

## 2027-01-09, at 5735142

One small bug was found. No wrong verdict, mark, count or peach was seen.

### What was tried

All of it was on the built page, in Chromium.

- About 70 random games, in both roles and in riddles, with some 200 hearings taken back, reloads and
  two tabs. After each step the ways, marks, threads and sticks were compared with a separate model,
  and so were the peaches at the end. The Old Gibbon always called the same pair again.
- The card and the prompt of every riddle, and of every trial in both roles, in 72 windows from 360
  by 600 to 3840 by 2160. Neither covered a face or a name.
- Holding U, Enter or Space on Take back, which took back one hearing. Double clicks on a speaker
  and on Name a witness, which cost nothing.
- Storage that's full, blocked or damaged, a frozen tab, and a tab brought back by the Back button.

### Bugs

1. **After leaving during a trial's last hearing, the page keeps opening at that solved trial.** No
   game or peach is lost.
   - Input: with nothing saved, open the trial of 9, type `a b c d e f g h e w a b c d g h i`, and
     leave the page while Elm and Iris are still speaking. Open it three times, making no move.
   - Right answer: the trial of 3, at least once the card has been seen. README.md says that the page
     opens at the game that was under way, or else at the first trial that's unsolved. It does open
     there if the hearing was allowed to end.
   - What it did: every visit opened the trial of 9, at "Sorted in 11 hearings".

### For the owner to decide

- **A tab that has missed another tab's moves can save over them, with no warning.** The trial of 15
  was saved with six hearings while a tab still showed one. Ask the Old Gibbon there cut the save to
  one hearing, and in the King's game a reply cut it to two. A yes to a Start over question that was
  already open, about three hearings, discarded all six. This was only seen by writing the save
  behind the tab's back. A frozen tab, and one brought back by Back, both caught up by themselves.
  Other browsers weren't tried.
- **One unreadable entry loses every saved game, and the page doesn't say so.** After one reply in
  the saved trial of 9 was changed by hand to an unknown word, the trial of 15 lost its four hearings
  too. The old text stays in the browser as `trials.unread`, but the page can't bring it back.
- **Pressing a monkey who's still speaking ends the hearing, and doesn't call it,** though the prompt
  says "You needn’t wait to call the next monkey." In the trial of 9, typing `a b a c d e` without
  waiting hears Cassia with Date, and not Almond with Cassia. That burns a stick, and taking it back
  costs a peach. It looks deliberate, as a guard against double clicks.
- **A double click on Take back takes back two hearings,** and nothing redoes one. That fits
  "pressing again takes back the one before", but a King who varies may not repeat his reply.
- **In a short, wide window the record is very small.** At 1024 by 600, a riddle that has been solved
  before leaves it 43 pixels, so it has to be scrolled about one hearing at a time.
