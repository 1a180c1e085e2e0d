# Full Service Typing

Full Service Typing is a word game at a desert gas station. Each car wants three jobs done, and
three attendants each wait for the letters of one job, in order. You serve them all at once by
typing one phrase of real words. The shorter your phrase, the bigger your tip, and the fewer cars
pile up behind.

## Start it

The game is a web page of HTML and SVG, written in Stet. With Stet installed, run this in the
project's folder, and open http://127.0.0.1:8080 in your browser.

    stet run --watch

Stet's pages are experimental, and this one has been tried only in Chromium.

## Serve the first car

The first car is a sedan that wants OIL, AIR and WATER. Each letter that you type goes to every
attendant who needs it next, and to nobody else.

1. Type `waiter`. That finishes both AIR and WATER, which share its A and its R.
2. Press Space, and type `oil`. All three jobs are now done, in 9 letters.
3. Press Enter to ring up the car. Your tip is $0.75, since the receipt shows that OW A TILER does
   it in 8.
4. Press Enter again to put the receipt away, and the next car pulls in.

## What's proved, and what's only tested

Stet proves these three promises for every order and every run of keys.

- **One keystroke advances each attendant by at most one letter.** (`Phrase.press`, `Shift.press`)
- **A car leaves only when all its jobs are complete and the last word is valid.** It can be rung up
  exactly when every word typed is in the list and each job's letters appear in order. No hint,
  coach or clock sends it away, and no car pulls in until each one before it has its own receipt.
  (`Shift.ring_up`, and the claims on `Shift`)
- **The receipt's benchmark really serves that car in the fewest letters.** That's the phrase under
  Shortest. It's one that you could ring up, and no phrase of listed words serves the car in fewer
  letters. (The claims on `Receipt`)

Most of the rules below are proved too. The proofs are about the rules alone, so it's only tested
that the page calls on them and draws their answers, and a crash or a hang isn't ruled out. One
exception is that the page hands the shift each key once, which is proved if the runtime behaves as
Stet's experimental model says.

| Rules | What's proved | What's only tested |
|-|-|-|
| [Typing](#typing) | Which keys are accepted, what each does, which are lit, and who gets each pip and bead | Which key on the keyboard is which in the game, the focus, and long presses |
| [Tips and the line](#tips-and-the-line) | Each car's tip, the cars that join, and when a shift ends | Adding up a shift's tips |
| [Shifts](#shifts) | That the number decides the cars, when the orders get harder, and the clock's pace, given one tick a second | The shuffle, when the clock waits, and that each order has a phrase that fits. An order with none would panic as its car pulled in |
| [Hints and the coach](#hints-and-the-coach) | What buying changes, that the coach is silent until it's bought, which presses are ignored, the number "from here", the on-track part, and where Show me leads, if the car's shortest phrase fits | Which letters a hint uncovers, which of equally short finishes is best, the messages and marks, and that the buttons wait for each car and tab |
| [Receipts](#receipts) | What a receipt holds, that a coached one isn't perfect, and that it prints your own phrase only if no other is as short | Which runner-up it shows, its lesson, the summary and a shared result |
| [Saves, links and tabs](#saves-links-and-tabs) | What any one save may change, and which links are your own shift | That the page saves when it should, brings a shift back as it was, remembers that it was linked or repeated, keeps the right address and follows other tabs |
| [Your best](#your-best) | That no save lowers a best, that a try which doesn't count raises none, and that saving a shown answer stops the other tries from counting | That first tries do count, that the page saves each answer that it shows, and the summary's reason |
| [Screens](#screens) | Nothing | All of it, with emulated touch and high contrast, one set of fonts and no real phone |

The tests play generated games against a plain model, whose coach has its own search. They check the
ranking of phrases by trying every phrase from small lists, and check all 97 orders against a
separate program's answers. They play the sounds without error, but nobody has listened to those, or
tried the page with a screen reader.

## The rules

### Typing

- Type on your keyboard, or on the keys on the screen. Space ends a word, Backspace takes back a
  key, and Esc starts the phrase over. Enter rings up the car, unless a working button has the
  focus. A long press of Space, Enter or Esc does what a short one does.
- Only the phrase that you ring up counts. Typing never changes your hints, the coach, the line or
  the receipts.
- A phrase holds up to 24 letters, and may repeat a word. Spaces don't count as letters.
- A letter is refused just when the phrase is full or no listed word goes on that way, and a letter
  key is lit just when it would be accepted.
- The pips under the phrase and the beads on a receipt mark who took each letter.

### Tips and the line

| Letters over the shortest phrase | 0 | 1 | 2 | 3 | 4 or more |
|-|-|-|-|-|-|
| Tip | $1.00 | $0.75 | $0.50 | $0.25 | $0.10 |
| Cars that join the line | 0 | 0 | 1 | 2 | 3, and so on |

- Each hint takes 20¢ off that car's tip, Coach takes 50¢ more, and Show me takes all of it. A tip
  never goes below nothing.
- The counter warns you of just the cars that ringing up would bring.
- The line starts with two cars and has room for five. With a sixth, the sign reads JAMMED, and the
  shift ends as soon as any receipt has been put away.

### Shifts

- A **day shift** is eight cars, with no clock.
- **Rush hour** has no last car, and a clock brings cars too. One comes every 45 seconds, which
  shrinks by 2 with each car served, down to 15. The clock starts with your first letter. It waits
  for a receipt, the help, the other mode or a hidden tab, and goes on from where it was.
- A shift's mode and number decide its cars, whatever you do, so a link such as `?day=12` or
  `?rush=3` deals a friend the same ones.
- There are 97 orders, and each has a phrase that's at least three letters shorter than its jobs
  typed out. They get harder twice, from quick to regular to tricky: after three cars and six by
  day, and after six and twelve in rush hour.
- No order comes twice in a day, or in a rush hour's first 44 cars. After that, a rush hour repeats
  them in the same sequence, so in Shift 1, cars 45 to 50 have the orders of cars 13 to 18.

### Hints and the coach

Phrases are ranked by the fewest letters, then the fewest words, and then alphabetically, word by
word. A *finish* is a phrase that you could ring up after typing only more letters and spaces, or
none, and the *best finish* is the one that ranks first. The *on-track part* is the longest start of
your phrase, spaces included, that has a finish as short as the shortest phrase.

- Each of up to three **hints** uncovers one more letter of each word in the car's first-ranked
  phrase.
- After every key, **Coach** gives the best finish's length, as "9 from here" or "No finish from
  here", and marks your letters beyond the on-track part with stripes. It says "On track" if that
  part is all that you've typed, "Start over to tie" if it's empty, and otherwise names it, as in
  "Back up to TRIM". A space at the end of the part isn't shown.
- The button then becomes **Show me.** In place of those three messages, the coach names one key and
  rings it on the keyboard: the best finish's next letter or Space, or Ring up once it's all typed.
  It names Backspace just when there's no finish, or the best is more than one letter over. You may
  still press any key, but from any phrase, following it serves the car at most one letter over.
- Each car starts with no hints and no coach. What you buy lasts through Esc and a change of mode.
  Buying the coach types nothing, changes no hint, and neither starts nor stops the clock. It drops
  "Try WAITER." from the first car's advice, since that isn't on track.
- For half a second after Hint or Coach buys something, that button buys nothing more for that car,
  however it's pressed, so a double click buys once. An ignored press doesn't lengthen the wait, and
  each tab times its own buttons.

### Receipts

- A receipt holds the car's order, your phrase and the help that you bought, and never changes
  afterward. Its tip line says what the coach took from what the hints had left, which may be less
  than 50¢.
- Under Shortest, it shows the car's first-ranked phrase. If that's the one that you rang up, it
  shows the runner-up, so long as that's just as short. So TRIM UNSET gets RIM TUNS BE, and any
  other phrase for that car gets TRIM UNSET. This goes for every shift, with or without help, and
  the summary's Shortest column shows the same.
- A car with only one shortest phrase shows that one, even if it's yours. That's so for 35 of the
  orders, the first car's among them.
- Two phrases are the same when they have the same words in the same order. A space at the end makes
  no difference, but BOILS EATS isn't BOIL SEATS.
- Every receipt that's over the shortest teaches, for free. It gives the on-track part and that
  part's best finish, as in "On track through RIM TUN: RIM TUNS BE", or else says "No shortest
  phrase starts with W".
- A coached car, at either step, isn't called or counted perfect. Its row in the summary says that
  it was coached, and its square in a shared result is ⬜. Its tip counts toward your best, and its
  letters over bring cars, like any other's.

### Saves, links and tabs

The browser keeps your own day shift, your two shift numbers and your best tips in each mode.

- **A day shift is saved at each car, hint and step of the coach.** A reload brings all of those
  back, with the same costs and the same phrases in the summary, but not a half-typed phrase.
- **No save, from any tab or link, undoes any of that on your own day shift,** and a tab that's up
  to date can always save it. Only the shift's own summary replaces it, with the next shift or a
  repeat. A shift number only ever moves to the next one, which after 999999 is 1.
- **A rush hour doesn't survive a reload.** Once your own has *shown an answer*, which means a hint,
  the coach or a receipt, the next load of the page gets the next number.
- **A linked shift is kept apart.** It never changes your own day shift or either of your shift
  numbers, and its summary offers "Back to my shift" in place of "Next shift". The plain address
  opens your own shift, and a link is your own shift just when it has your number.
- The browser also keeps the linked day shift that you last played, so a reload or its link carries
  on with it. Just opening another link doesn't replace it.
- **A tab follows the newest save** of the day shift that it's showing or has set aside, and drops a
  half-typed phrase only if the car has changed. A tab that missed a save, as a frozen one may,
  catches up at its next hint, coach, car or new shift. If it's still at the same car, the help that
  either tab bought is all kept. A rush hour plays on in its own tab.

### Your best

- **Only the first try at one of your own shifts counts toward your best,** in either mode, and
  nothing lowers a best. A try that doesn't count, such as a repeat or a link, pays tips as usual,
  and its summary says why it doesn't count.
- **Your own shift stops counting once any other try at it, in this browser, shows an answer,** for
  whichever car. That may be a link or another tab's rush hour, before your try or during it. Yours
  plays on, and the best keeps what it had earned until then. Even a summary that's already open
  changes to "doesn't count". Just opening a link or typing there changes nothing, and nor does help
  that you buy in your own try.
- No save makes a try count again, unless your own number comes round to its shift.

### Screens

- On a touch screen, each finger presses its key once, in the order in which the fingers went down.
  A lone finger presses as it lifts, so a swipe types nothing. Once two are down, both press at
  once, so to zoom, pinch away from the keys.
- A tap on Hint or Coach that overlaps another finger buys nothing. A double tap's second half does
  nothing if its first put another button in its place, as Next car may.
- In a small window the picture shrinks or goes, and the top bar counts the cars in line, so that
  the counter and every key are in view. That's so in any window from 320×501 up, and on a phone
  that's held sideways from 568×320. A smaller window may have to scroll.
- In high-contrast mode, dark or light, the page takes the system's colors. A lit key has a frame
  and a dim one has none, and a job's done letters are filled. The picture, the attendants' patches
  and their pips keep their own colors.

## Limits

- **A save that can't be read starts the game afresh, with no message,** and the bests go with it.
- If two tabs save within a few milliseconds, one save may be lost.
- The page can't know of answers that you saw in another browser, a private window or a friend's
  game, before its storage was cleared, or while that was full. A saved day shift that's too old to
  say whether it was linked or repeated is taken for your own first try.
- A repeat can count after a reload, if the first try showed no answer. If the clock ends such a
  rush hour, and you choose "Try this one again" and reload, you get the same shift as a first try.
- A friend's link to your next shift is cut off when you reach that number, and then opens your own
  shift at its first car. If the link had shown an answer, only that shift's summary tells you that
  it doesn't count.
- A screen reader isn't told which keys are dim.

## The word list

site/src/words.txt has 39,890 American English words of up to eight letters, so "shortest" means
shortest from that list. It was taken from the English spelling dictionary that comes with Vim, and
**its license is unchecked,** which has to be put right before this is published.

The list is imperfect. It's meant to have no abbreviations, slurs or obscenities, except for a word
that also has a common, harmless sense. But some remain, such as CRIPPLE, HUSSY, HARLOT and HO, and
some everyday words are missing. The game itself prints HO in the answers to four orders, as in HO
GREASE.

Edit it freely, in alphabetical order. The tests will say if an order's shortest phrase has changed
in length, or its runner-up has changed. A saved day shift that used a word that's since been
removed opens at that car, with the bests intact.

## The code

    stet prove          # proves the claims
    stet test           # takes about ten minutes, and some of the tests need Chromium
    stet test --scripts # also runs the scripts in test/, which need Python 3.10 and Chromium
    stet release        # writes the site to site/dist

The code is in site/src, with each file's tests and styles beside it. A claim sits with the function
or type that it's about, and the longer proofs are in site/src/proofs. site/layout.css lists the
page's layouts, and adds up their heights.

| Part | Files |
|-|-|
| The rules | jobs, phrase, solver, visit, shift, coach, purchases |
| What they work on | dictionary, orders, cars, crew, wording |
| What's saved | logbook, attempt, day_log, replay, save_format |
| The page's state | station, address, fingers, sound |
| The views | app, top_bar, counter, keyboard, checkout, weave, summary, share, help |
| The picture | scene, backdrop, car_art, crew_art |
| Tests of the whole page | against_model, coaching, keeping, layout, two_tabs |
| What the tests share | helpers, playing, model |

The page uses Stet's look, icons, tabs, dialog, toasts and data table. It leaves out
widgets/shortcuts, since here the keys are typing, and not commands for a palette. It leaves out
widgets/tooltips too, since a phone can't hover, and the help says what the keys do.
