# Full Service Typing

A word game at a desert gas station. A sedan pulls in wanting OIL, AIR and WATER, and three
attendants each wait for the letters of one job. Every letter that you type goes to all who need it
next, but you have to type real words. WAITER OIL serves that car in 9 letters. The receipt shows
how it's done in 8.

It's a web page of HTML and SVG, written in Stet. Stet's pages are experimental, and this one has
been tried only in Chromium.

    stet run --watch    # serves it at http://127.0.0.1:8080
    stet test           # takes about ten minutes, and some of the tests need Chromium
    stet test --scripts # also runs the scripts in test/, which need Python 3.10 and Chromium
    stet prove
    stet release        # writes the site to site/dist

## How to play

Type on your keyboard, or on the keys on the screen. Space ends a word, Backspace takes back a key,
Esc starts the phrase over, and Enter rings up the car. Only the phrase that you ring up counts. On
a touch screen, each finger presses its key once, in the order in which the fingers went down. A
lone finger presses as it lifts, so a swipe types nothing. Once two are down, both press at once, so
to zoom, pinch away from the keys. A double tap's second half does nothing if its first put another
button in its place, as Next car may. A tap on Hint or Coach that overlaps another finger buys
nothing.

In a small window the picture shrinks or goes, and the top bar counts the cars in line, so that the
counter and every key are in view. That's so in any window from 320×501 up, and on a phone that's
held sideways from 568×320. A smaller window may have to scroll.

In high-contrast mode, dark or light, the page takes the system's colors. A lit key has a frame and a
dim one has none, and a job's done letters are filled. The picture, the attendants' patches and their
pips keep their own colors.

| Letters over the shortest phrase | 0 | 1 | 2 | 3 | 4 or more |
|-|-|-|-|-|-|
| Tip | $1.00 | $0.75 | $0.50 | $0.25 | $0.10 |
| Cars that join the line | 0 | 0 | 1 | 2 | 3, and so on |

- The line starts with two cars and has room for five. A sixth ends the shift, and the sign then
  reads JAMMED.
- A **day shift** is eight cars, with no clock.
- **Rush hour** has no last car, and a clock brings cars too: one every 45 seconds, which shrinks by
  2 with each car served, down to 15. The clock starts with your first letter, and waits for a
  receipt, the help, the other mode or a hidden tab.
- The orders get harder twice: after three cars and after six by day, and after six and twelve in
  rush hour.
- Each of up to three hints uncovers one more letter of each word in the shortest phrase, and takes
  20¢ off that car's tip, down to nothing.
- For half a second after Hint or Coach buys something, that button buys nothing more for that car,
  however it's pressed, so a double click buys once. An ignored press doesn't lengthen the wait.
- Spaces don't count as letters. A phrase holds up to 24 letters, and may repeat a word. A letter
  that leads to no word is refused. A letter key is lit just when it would be accepted.
- A shift's number decides its cars, so a link such as `?day=12` or `?rush=3` deals a friend the
  same ones.

## The coach

A *finish* is a phrase that you could ring up after typing only more letters and spaces, or none, so
it has at most 24 letters. The *best finish* has the fewest letters, then the fewest words, and then
comes first alphabetically, word by word. The *on-track part* is the longest start of your phrase,
spaces included, that has a finish as short as the shortest phrase.

- **Coach** takes 50¢ off this car's tip, on top of any hints, down to nothing. After every key it
  gives the best finish's length, as "9 from here" or "No finish from here", and marks your letters
  beyond the on-track part with stripes. It says "On track" if that part is all that you've typed,
  "Start over to tie" if it's empty, and otherwise names it, as in "Back up to TRIM". A space at the
  end of the part isn't shown.
- The button then becomes **Show me**, which costs the whole tip. In place of those three messages,
  the coach names one key and rings it on the keyboard: the best finish's next letter or Space, or
  Ring up once it's all typed. It names Backspace if there's no finish, or the best is more than one
  letter over. You may still press any key.
- **Every receipt that's over the shortest teaches, for free.** It gives the on-track part and that
  part's best finish, as in "On track through RIM TUN: RIM TUNS BE", or else says "No shortest
  phrase starts with W".
- The receipt's tip line says what the coach took from what the hints had left, which may be less
  than 50¢. A coached car, at either step, isn't called or counted perfect. Its row in the summary
  says that it was coached, and its square in a shared result is ⬜. Its tip counts toward your best,
  and its letters over bring cars, like any other's.
- Each car starts without a coach. The coach neither starts nor stops the clock.
- Once the coach is on, the first car's advice drops "Try WAITER.", which isn't on track.

## Which phrase a receipt shows

The phrases that serve a car are ranked as the coach ranks finishes: fewest letters, then fewest
words, then alphabetically, word by word. Under Shortest, a receipt shows the first of them. If
that's the phrase that you rang up, it shows the runner-up in its place, so long as that's just as
short. So TRIM UNSET gets RIM TUNS BE, and any other phrase for that car gets TRIM UNSET.

- **A car with only one shortest phrase still shows that one, even if it's yours.** Its runner-up is
  longer, and SPEC.md says that the receipt's benchmark serves the car in the fewest letters. This is
  so for 35 of the 97 orders, the first car's among them: OW A TILER has 8 letters, and OIL WAITER
  has 9.
- Two phrases are the same when they have the same words in the same order. A space at the end makes
  no difference, but BOILS EATS isn't BOIL SEATS.
- This goes for both modes and for linked shifts, with or without hints or the coach. The summary's
  Shortest column shows what each car's receipt showed.
- Hints always uncover the first phrase, and the coach and the receipt's lesson go by the best
  finish.

## Your shifts, links and best tips

The browser keeps your own day shift, your two shift numbers and your best tips in each mode.

- **A linked shift is kept apart.** It never changes your own day shift or either of your shift
  numbers, and its summary offers "Back to my shift" in place of "Next shift". The plain address
  always opens your own shift, and so does a link to the shift that you're on.
- The browser also keeps the linked day shift that you last played, so a reload or its link carries
  on with it. Just opening another link doesn't replace it.
- **A tab follows the newest save** of the day shift that it's showing or has set aside, and drops a
  half-typed phrase only if the car has changed. A tab that missed a save, as a frozen one may,
  catches up at its next hint, coach, car or new shift, in place of saving over it. If it's still at
  the same car, the hints and the coaching that either tab bought are all kept. A rush hour plays on
  in its own tab, and never sets your rush number back.
- **On a day shift, a hint is kept as soon as it's taken,** and comes back with its letters and its
  cost. A half-typed phrase isn't kept.
- **Coach and Show me are kept as hints are,** through Esc, a change of mode, a day shift's reload
  and other tabs. Each counts as a hint in the two rules below.
- **A rush hour doesn't survive a reload.** Once your own has shown a hint or a receipt, your next
  visit gets the next number.
- **Only the first try at one of your own shifts counts toward your best,** in either mode. A
  repeated or linked shift pays tips as usual, and its summary says that it doesn't count.
- **Your own shift stops counting once any other try at it, in this browser, shows a hint, the coach
  or a receipt,** for whichever car. That may be a link or another tab's rush hour, before your try
  or during it. Yours plays on and pays tips, the best keeps what it had earned until then, and the
  summary says that it doesn't count. Just opening a link or typing there changes nothing, and nor
  does help that you buy in your own try. A summary that's open changes to "doesn't count" if another
  try then shows answers.
- The page can't know what you've seen elsewhere: in another browser, a private window or a friend's
  game, before its storage was cleared or while that was full. A day shift saved by the earlier
  page, which didn't note links or repeats, is taken for your own first try.

## The rules that it keeps

These are proved for every order and every run of keys. The proofs are about the game's rules. That
the page calls on those rules and shows their answers is only tested, and a crash or a hang isn't
ruled out.

### Proved: typing and ringing up

- **One keystroke advances each attendant by at most one letter.** A letter that's accepted advances
  everyone who needs it next, and nobody else. It's refused just when no listed word goes on that
  way, or the phrase has 24 letters. Space, Backspace and Esc do what's described above. Typing
  never changes the hints, the coach, the line or the receipts. (`Phrase.press`, `Shift.press`)
- A letter key is lit just when it would be accepted. (`Phrase.accepted_letters`)
- The pips under the phrase and the beads on a receipt mark who took each letter, so an attendant's
  beads spell just as much of their job as they've had. (`crew.weave`, `beads_spell_the_job`)
- **A car leaves only when all its jobs are complete and the last word is valid.** It can be rung up
  exactly when every word typed is in the list and each job's letters appear in order. No car pulls
  in until each one before it has its own receipt, and no hint, coach or clock sends one away.
  (`Shift.ring_up`, and the claims on `Shift`)

### Proved: receipts, tips and the line

- A receipt holds that car's order, the phrase that you typed and the help that you bought. Ringing
  up shows that car's receipt, and leaves the earlier ones as they were. (`Shift.ring_up`,
  `Shift.receipt_showing`)
- **The receipt's benchmark really serves that car in the fewest letters.** The phrase under
  Shortest, even a runner-up, is made of listed words, spells all three jobs and fits in 24 letters.
  No phrase of listed words does so in fewer. (`Plans.shortest_phrase`, `Plans.other_shortest`, and
  the claims on `Receipt`)
- **A receipt prints your own phrase under Shortest only if no other is as short.** It shows the
  phrase that the hints uncover, unless that's the one that you rang up. (The claims on `Receipt`,
  and `Visit.ring_up`)
- Each car's tip, and the cars that join the line, are as the table above says, with 20¢ off for
  each hint, 50¢ for the coach and all of it for Show me. So a shortest phrase never makes the line
  grow, a tip is never negative, and the cars that join are the ones that were warned of.
  (`Receipt.tip_cents`, `Receipt.coach_cents`, `Shift.ring_up`, `Shift.cars_at_stake`)
- A press of Hint or Coach is ignored just when that button sold that car something less than half a
  second before, and an ignored press changes no wait. Telling the cars apart, and that the buttons
  ask this rule, are only tested. (`Purchases.allow`)
- A shift ends just when a sixth car is in line, or a day's eighth car has paid, once any receipt
  has been put away. Only rush hour has a clock, and given one tick a second, it brings cars at the
  pace above. (`Shift.move_on`, `Shift.pass_a_second`)
- A shift's mode and number decide its cars, whatever you do. Its orders come from the quick list,
  then the regular one and then the tricky one. (The claims on `Shift`, and `car_at`)

### Proved: the coach

- **The number "from here" is exact.** Some finish has that many letters and none has fewer, and
  there's no number just when there's no finish. The coach says nothing until it's bought, and names
  no key until Show me is. (`coach.guidance_for`)
- The on-track part is the longest start of your phrase that has a finish as short as the shortest
  phrase, and it's empty if none has. (`coach.on_track_part`)
- **From any phrase, pressing each key that Show me names serves the car, at most one letter over.**
  So its receipt brings no cars into the line, though a rush hour's clock still may. It names
  Backspace just when no finish is that short. This assumes that the car's shortest phrase fits in
  24 letters, which is only tested, for all 97 orders. (`coach.next_move`, and proofs/coach)
- Buying the coach types nothing, changes no hint, and neither starts nor stops the clock. Each car
  starts without one, and a coached car's receipt isn't a perfect one. (`Shift.take_coaching`,
  `Shift.move_on`, `Receipt.is_perfect`)

### Proved: saves and bests

These are proved of one save at a time. Writing a shift into a save and bringing it back are only
tested, and so is remembering that it was linked or repeated. If two tabs save within a few
milliseconds, one save may be lost. A save that can't be read starts the game afresh, bests and all.

- **No save, from any tab or link, undoes a car, a hint or a step of the coach on your own day
  shift, or sets a shift number back.** A tab that's up to date can always save that shift. Only the
  shift's own summary replaces it, with the next shift or a repeat. A number only moves to the next
  one, which after 999999 is 1. (`Logbook.record`, `start_next`, `start_again` and `newer_than`)
- A link is your own shift just when it has your number. A linked shift changes neither your day
  shift nor your shift numbers. (`Logbook.open_link`, `record`, `start_next` and `start_again`)
- **No save lowers a best, and no repeated or linked shift raises one.** That first tries do count
  is only tested. (`Logbook.record`, `Logbook.counts`)
- **Once a link or a rush hour has saved that it showed an answer, no other try at that shift
  counts,** whether it's fresh or under way. A try that doesn't count raises no best, and no save
  makes one count again, unless your own number comes round to its shift. That the page saves each
  hint, coach and receipt as an answer shown is only tested, with drawn play in two tabs.
  (`Logbook.record`, `start_next` and `start_again`)

The page is also proved to hand the shift each key once, if its runtime behaves as Stet's
experimental model says. (`station.press`)

### Only tested

- Each of the 97 orders has a phrase, at least three letters shorter than its jobs typed out. Its
  length matches the one that a separate program found. An order with no phrase would panic as its
  car pulled in.
- The shuffle: no order comes twice in a day, or in a rush hour's first 44 cars, and two shifts
  still deal the cars that they always have.
- Which letters a hint uncovers, and adding up a shift's tips.
- That of the shortest finishes, the best has the fewest words and then comes first. It's compared
  with trying every phrase from small lists.
- That the phrase shown in place of yours is the second in that ranking. It's compared with trying
  every phrase from small lists, and with a separate program's answers for all 97 orders. For each
  order, the phrase that's shown is also typed and rung up.
- The coach's messages, marks and ringed key, the receipt's lesson, and how the receipt, the summary
  and a shared result show a coached car. Drawn keys on four cars are also compared with a plain
  model that has its own search.
- That the clock counts just the time that's played. It waits for a receipt, the help, the other
  mode and a hidden tab, and goes on from where it was.
- **That a day shift's car pays the same, and has the same phrases in the summary, whether or not
  you reload.** Generated day shifts are saved and brought back, and drawn play is compared with and
  without a reload after each step. Both include hints and the coach.
- That the page saves at each hint, coach and car, keeps the right address, and follows other tabs.
  Two tabs take turns and must show what one would, and one that missed saves must undo none.
- That each tap on a typing key presses it once, in order. Drawn overlaps of up to three fingers are
  compared with a mouse, with Chromium's emulated touch and not on a real phone.
- That a double click buys once, with drawn presses and pauses. Each tab times its own buttons.
- The layout, in drawn sizes of window and on phones that are held sideways. That's in Chromium with
  one set of fonts, and not on a real phone.
- High-contrast mode, with Chromium's emulated dark and light themes. test/high_contrast.py measures
  the text and the signals in screenshots.
- That Enter reaches the game unless a working button has the focus, and that a long press of Space,
  Enter or Esc does what a short one does.
- Which key on the keyboard is which key in the game, and all that the page draws. Page tests read
  back the tiles, the pips, the shortest count, every receipt of a day, the cars' places and the
  totals. They also play generated keys, hints, coaching, pauses and changes of mode, and a rush
  hour of 30 cars, against a plain model of the game in site/src/model.tests.

The tests play the sounds without error, but nobody has listened to them, or tried the page with a
screen reader.

## Limits

- **A repeat can count after a reload, if the first try showed no answer.** If the clock ends a rush
  hour before any hint, coach or receipt, and you choose "Try this one again" and reload, you get the
  same shift as a first try.
- **A friend's link to your next shift is cut off when you reach that number.** The link then opens
  your own shift at its first car. If the link had shown an answer, that shift can't raise your best,
  and only its summary says so.
- **A long rush hour repeats its orders, in the same sequence,** from car 45. In Shift 1, cars 45 to
  50 have the orders of cars 13 to 18.
- **A save that can't be read starts the game afresh, with no message,** and the bests go with it.
- **A screen reader isn't told which keys are dim.**
- The word list has limits of its own, which follow.

## The word list

site/src/words.txt has 39,890 American English words of up to eight letters, so "shortest" means
shortest from that list. It was taken from the English spelling dictionary that comes with Vim, and
**its license is unchecked,** which has to be put right before this is published.

**The list is imperfect.** Abbreviations, slurs and obscenities were removed by patterns and by
hand, so some remain, such as CRIPPLE, HUSSY, HARLOT and HO, and some everyday words are missing.
The game itself prints HO in the answers to four orders, as in HO GREASE. A word that also has a
common, harmless sense stays. Edit it freely, in alphabetical order, and the tests will say if an
order's shortest phrase has changed in length, or its runner-up has changed. A saved day shift that
used a word that's since been removed opens at that car, with the bests intact.

## The code

Everything is in site/src, with each file's tests and styles beside it. keeping.tests,
coaching.tests and tries.tests play the whole page.

| Part | Files |
|-|-|
| The rules | jobs, phrase, solver (and proofs/solver), visit, shift, coach (and proofs/coach) |
| What they work on | dictionary, orders, cars, crew, logbook, purchases, wording |
| The page's state | station, fingers, sound |
| The views | app, top_bar, counter, keyboard, checkout, weave, summary, share, help |
| The picture | scene, backdrop, car_art, crew_art |

It uses Stet's look, icons, tabs, dialog, toasts and data table. It leaves out widgets/shortcuts,
since here the keys are typing, and not commands for a palette. It leaves out widgets/tooltips too,
since a phone can't hover, and the help says what the keys do.
