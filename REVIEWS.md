# Reviews

## 2027-01-09, of 669772f

One bug was found. All of this was tried on the released page, in Chromium.

- **The rules.** 440 cars, with 96 of the 97 orders, were checked against a separate model with its
  own search, and the first car by hand. That took in 3,271 drawn keys, hints, the coach, Show me,
  lit keys, benchmarks, runners-up, lessons, tips and reloads. Nothing differed.
- **Keeping a shift.** Two tabs, the Back button, odd links, damaged saves, full or blocked storage,
  and changing mode at a receipt or a summary.
- **The page.** A rush hour of 71 cars, the clock against real time, double clicks, typing under the
  help, the focus after buttons and notices, and the longest phrase in 17 sizes of window.

### Bug: a rush hour still counts toward your best after you've read its answers by a link

**Input.** Start in a browser with nothing saved. To serve a car is to ring it up and put its receipt
away.

1. Choose Rush hour, and serve CHEF GAINS.
2. In a second tab, open `?rush=1`. Serve CHEF GAINS, and ring up OIL BOLTS SEATS. The receipt gives
   the second car's answer, BOIL SEATS.
3. Back in the first tab, serve BOIL SEATS, and then OIL SPARE SODA WOW WOW, which ends the shift.

**Right answer.** The car whose answer was read doesn't raise the best, so that's at most the $1.00
of step 1, and the summary says that the shift doesn't count. README.md says that a shift of your own
doesn't count if you've already seen its hints or receipts "in this browser, by a link or in another
tab's rush hour". A day shift does stop counting when its link shows a hint partway through.

**What it did.** The summary has Tips $2.10 and Your best $2.10, and no such note. Any number of
cars can be read ahead like this, and nothing lowers the best afterward. It also happens in one tab,
by going to `?rush=1` and then Back, and with two tabs that both chose Rush hour before step 1.

### For the owner to decide

- **A double click on Coach buys Show me too.** The button changes under the pointer, so OW A TILER
  paid $0.00 in place of $0.50, and there's no way back. Should the second step ignore such a click?
- **A repeat can count after a reload, if the first try showed no answer.** Choose Rush hour, type A,
  and let the clock end the shift. Choose "Try this one again", reload, and choose Rush hour. It's
  Shift 1 again, and its tips raise the best. Only the first car's jobs had been seen.
- **A save that can't be read starts the game afresh, with no message.** With the saved text cut
  short by hand, the day shift and a best of $1.00 were gone. No play was found that damages a save.
- **The word list's license is still unchecked,** and the list still has CRIPPLE, HUSSY, HARLOT and
  HO. The game itself prints HO as the answer to four orders, as in HO GREASE.
- **35 orders still print your own phrase twice,** as README.md's open question says. The separate
  search agrees that each has just one shortest phrase.
- **In a short window, keys can be below the screen.** With three hints, the coach and 24 letters in
  rush hour, the page had to scroll by 115 pixels at 320×568, 94 at 375×553, 36 at 1280×600 and 7 at
  360×640.

## 2027-01-09, a second review, of 46188f8

One more bug was found. The code is as it was for the first review, so that one's bug is still open.
All of this was tried on the released page, in Chromium, with touch emulated and no real phone.

- **Touch.** 1,260 quick taps on three sizes of phone, with doubled letters, hints and the coach.
  Overlapping taps, and a double tap on "Next car" where Coach appears under it, which buys nothing.
- **Earlier saves.** Games saved by three earlier builds opened with their cars, saved hints and
  bests, and an old tab left open undid nothing. A save with a removed word opened at that car.
- **Three tabs.** 1,820 drawn steps of play, links, reloads, repeats and changes of mode. No save lost
  a car or a hint, no number or best fell, and tabs on your own day shift agreed on its tips.
- **The rest of the page.** The summary's sorting and pages, two receipts or summaries open at once,
  the copied result, Tab and the arrow keys, which notes the sound plays, and high-contrast mode.
  With the processor slowed sixfold, a new car took under a second, and a whole day reloaded in 3.7.

### Bug: two taps that overlap on a phone's keys both type nothing

**Input.** At 390×844 or 844×390 with touch, start in a browser with nothing saved. Type WAITER on
the screen's keys as two thumbs would, with T going down just before I comes up:

1. Tap W, and then A.
2. Touch I. Touch T while I is still down, lift I at once, and then lift T.
3. Tap E, and then R.

To repeat it, send the two fingers by Chromium's `Input.dispatchTouchEvent`. An overlap of about
30 milliseconds was enough.

**Right answer.** The phrase is WAITER. Each key was lit as it was pressed, and README.md says that a
lit key is accepted. These keys are the only way to type on a phone, and rush hour rewards speed.

**What it did.** The phrase is WAR. Both I and T were lost with no message, and E was then refused,
since no word begins with WAE. An overlapping O and W on an empty phrase left it empty too. Taps
that didn't overlap were never lost.

### For the owner to decide

- **High-contrast mode hides most of the game's signals.** With `forced-colors: active`, choose Coach,
  type OW AT and choose Show me. Dim, lit and ringed keys look the same, as do a job's done and
  waiting letters, and the stripes and pips are gone. In a dark theme, both of a receipt's phrases
  are navy on black, and can hardly be read. Should the page support that mode?
- **A screen reader isn't told which keys are dim.** Chromium gives it a plain button for each.
- **A friend's link to your next shift gets cut off, and spoils that shift without warning.** Serve
  five cars on `?day=2`, end your own Shift 1, and choose "Next shift". The link now opens your own
  Shift 2 at Car 1, so its five cars are out of reach. That shift can't raise your best, and only its
  summary says so. README.md allows both. Should the page say so at the start, or skip that number?
- **A long rush hour repeats itself in order.** In Shift 1, cars 45 to 50 have the orders of cars 13
  to 18, whose answers you've just read. README.md promises no repeat only for the first 44.
