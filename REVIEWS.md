# Reviews

## 2027-01-09, at 50c5562

Two bugs were found. Both break a "must hold" of the ticket about coming back, and both are rare.

### Bugs

**1. A reload can turn a swing that Unwind frees into one that it can't.**

- *Input.* Get the counts to +2 and −5 (see below), and reload. Press Hurl, and let it settle: +4 and
  −4, with 0.8 turns of twist. Reload, and press Unwind.
- *Right answer.* 0 and 0, with 180 cm hanging on each chain. That's what Unwind gives if the last
  reload is left out, and Must hold 1 says that unwinding a swing that has come back gives all of its
  length back. README.md's limit says that Unwind "still" can't free such a swing, but it could free
  this one when it was left.
- *What it did.* Unwind gave up after 25 seconds at +3 and −5, with 80 and 12 cm hanging, and the
  swing still helped. Pressing it again changed nothing. The same happens from −2 and +5 with Hurl back.
- *Getting there.* It took ten circles round the line of the bar with the mouse, from a new swing and
  with a reload after each. Shift slides the seat out first. The short way is to put this in local
  storage under `swing`:

      {"counts":{"left":2,"right":-5},"monitor":{"broken":["over","out_of_reach"]},"is_helped":false,"tab":"a"}

  | Circles    | To the right | From the line | Counts after |
  |------------|--------------|---------------|--------------|
  | 1 backward | 0            | 50 cm         | −1, −1       |
  | 1 forward  | 50 cm        | 30 cm         | 0, −1        |
  | 2 backward | 60 cm        | 50 cm         | 0, −3        |
  | 1 backward | 0            | 50 cm         | −1, −4       |
  | 4 forward  | 50 cm        | 30 cm         | +3, −4       |
  | 1 backward | 0            | 50 cm         | +2, −5       |

**2. In nearly full storage, the kept swing takes the room that a dare needed.**

- *Input.* Open the page with nothing saved. Fill local storage under another key, as another page of
  the same site might, until 160 of its 5,242,880 characters are free. Throw the seat forward at
  11 m/s, which earns Over, and reload.
- *Right answer.* Over is still done. It needs 49 characters, and Must hold 2 and README.md's rule 5
  say that a kept swing never costs a dare. With only 60 or 100 free, the swing isn't saved and Over is.
- *What it did.* It saved the swing, in 136 characters, and said that it couldn't save the dares. After
  the reload the counts were +1 and +1, and no dare was done. It's the same with 140 or 180 free.

### For the owner to decide

- **Must Unwind free counts that are eight or more apart?** It fails on all 12 such pairs when they come
  back, and the swing then stays helped on every visit. Start over frees it, but wipes the sign. You
  accepted this limit when README.md said that no play led there, and the table above shows that play
  does. It takes intent: 1,600 random sessions of 60 moves never got more than five apart.
- **Is Unwind promised at seven apart?** In 4 of 5,000 rough sessions it began at seven apart, on a
  seat that was flying or had a wedged twist, and gave up at eight. In 2 of 6,000 others it took every
  wrap out, but its 25 seconds ended first, so the swing stayed helped.
- **Is it enough to save only in local storage?** README.md says that a killed browser can lose its
  last minute. Killed three seconds after a throw, Chromium lost both the wraps and the new dare.

### What was tried, and held

- **The built page in Chromium:** about 1,400 random throws by mouse and finger, with 550 reloads,
  some in mid-air or with the seat in hand. The counts, sign, help, dares and bests always came back,
  each report's changes matched the counts, and no helped throw earned anything.
- **Coming back:** all 121 pairs of counts, of which Unwind freed the 109 that are up to seven apart.
  Also a restart of the browser, Back, two windows played at once, plain HTTP, storage that's blocked
  or cleared, and twelve damaged swings of up to 3.5 MB.
- **Input and layout:** keys with Ctrl, Alt or Meta, or behind the dialog; letting go over a panel; two
  mouse buttons at once; moves with one time stamp; and windows of four sizes, down to a phone's.
- **The physics, without the page:** each throw button on all 49 promised pairs as they come back, and
  3,200 presses after rough play. Unwind was pressed about 36,000 times, and failed only as above.
- **Dares:** 6,000 random low throws. A few earned Lopsided or So close on the way to a report that
  doesn't show it, or after a chain went over and back. That's within the rules as they're written.

No other browser, real phone or screen reader was tried, and nothing was listened to.

## 2027-01-09, a second look, at eb49bdb

This one looked where the first didn't: twisting a lopsided swing, leaving the swing alone for minutes,
sleeping tabs, and the browser's display settings. Four more bugs were found, and each was seen in the
built page in Chromium. The program hasn't changed since the review above, so its two still stand.

### Bugs

**1. On a swing whose counts are two apart, twisted chains can stay twisted, and never spin the seat back.**

- *Input.* From a new swing, press Hurl crooked twice, which gives +2 and 0, and then Wind up. For a
  worse case, press Hurl crooked twice and Hurl back twice, which gives 0 and −2, and then Wind up.
  Leave six seconds after each press.
- *Right answer.* The twist runs out, and gives its length back. SPEC.md says that twisted chains "spin
  it one way and then the other". README.md's limits allow only a wedge at the bar, and here the seat
  hangs in the open, more than a meter below it.
- *What it did.* The first stopped at 1.4 turns, with 6 cm of each chain twisted. The second lost less
  than one turn, and stopped at 5.4, with 34 cm of each chain twisted. Both showed 0 rpm, and were the
  same two minutes later. Unwind freed both.
- *Where else.* In the physics alone, Wind up also leaves 1.4 turns or more for good at −2 and 0, 0 and
  +2, 0 and ±3, +1 and +3, and −1 and −3. That's 8 of the 51 pairs that were tried, in all.

**2. A seat that has come to rest on counts that are one apart starts turning by itself, and never stops.**

- *Input.* From a new swing, press Hurl crooked once, and watch for five minutes.
- *Right answer.* It settles and stays still, as a level swing does. Nothing is pushing it, and README.md
  says that a free swing doesn't gain noticeable energy.
- *What it did.* After a minute it had all but stopped, at 1 rpm. Then it began to turn to and fro: 12 rpm
  at three minutes, and 25 rpm from five minutes on. In the physics alone that's 45° each way, and it's
  the same after half an hour. Hurl crooked and then Hurl reaches 31 rpm in under four minutes. A swing
  that comes back at +4 and +3 shows 0 rpm for two minutes and then rises to 28, without ever being touched.

**3. Waking an old tab can wipe the dares that were earned since the site's data was cleared.**

- *Input.* In tab A, press Forget my dares and say yes. Let the browser freeze that tab, or go from it to
  another page. Clear the site's data. Open tab B, and throw the seat forward at 11 m/s, which earns and
  saves Over. Wake tab A, or press Back in it. The freezing and clearing were done through DevTools.
- *Right answer.* Over is still done. README.md says that only Forget my dares takes any away, and Over
  was earned after the only press of it.
- *What it did.* Within a second, Over was gone from tab B and from storage, with no warning. It takes all
  of those steps: if tab A is awake when the data is cleared, nothing is lost.

**4. With high-contrast colors, the sign never shows a rule crossed out.**

- *Input.* Turn on forced colors, as Windows' contrast themes do, light or dark. In DevTools it's
  "Emulate CSS media feature forced-colors". Press Hurl.
- *Right answer.* The three rules that it breaks are crossed out, or marked in some other way.
- *What it did.* The sign said "3 of 9 broken", but all nine rules looked the same, with no line and no
  change of color. The chains' length bars were blank too, though their figures could be read.

### For the owner to decide

- **Is the limit about jams still acceptable, now that it's wider than README.md says?** That gives a hard
  throw by hand, or most of a turn of twist. But the buttons do it too: Hurl three times, Wind up and Hurl,
  six seconds apart, stuck at +4 and +4 with 1.9 turns, four times out of four. Hurl back freed it. Of 785
  random sessions, 31 ended with a twist stuck near the bar, and 22 of those had between 1.9 and 12 turns.
- **May the title hide the bar on a small phone?** At 375 by 553, the remark for all nine rules takes two
  lines, and the title's panel then covers the bar and its wraps. The close-up still shows them. You asked
  only for 390 by 800, and a phone's own font may fit the remark on one line.

### What was tried, and held

- **The physics, without the page:** 785 random sessions, each then left for two minutes. None panicked,
  took a sixth wrap, changed a count late, went on making noise or left a swing that couldn't come back.
  One ran a little slower than real time for under a second. All 121 kept pairs held their counts for
  three minutes.
- **The throw buttons:** about 4,400 presses, half of them double, after repeated pushes, an interrupted
  Unwind or Wind up, or play by hand. Each changed the counts as promised.
- **Saved dares:** nine damaged or odd values. After each, a dare could be earned, kept and forgotten.
- **Input:** the same flick at both ends of the zoom and of the view, a pen, a second finger, a canceled
  pinch, a scrolled page, looking round and resizing with the seat in hand, and the direction of stirring.
- **Display and sound:** dark mode, a 24 px default font, and short, sideways and tablet windows. With the
  sound turned off, no tone is started.

No other browser, real phone or screen reader was tried, and nothing was listened to.
