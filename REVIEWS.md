# Reviews

## 2027-01-09, at 50c5562

Two bugs were found. Both break a "must hold" of the ticket about coming back, and both are rare.

### Bugs

**1. A reload can turn a swing that Unwind frees into one that it can't.**

- *Input.* Get the counts to +2 and −5 (see below), and reload. Press Hurl, and let it settle: +4 and
  −4, with 0.8 turns of twist. Reload, and press Unwind.
- *Right answer.* 0 and 0, with 180 cm hanging on each chain. That's what Unwind gives if the last
  reload is left out, and Must hold 1 says that unwinding a swing that has come back gives all of its
  length back. README.md's limit says that Unwind "still" can't free such a swing, but it could free
  this one when it was left.
- *What it did.* Unwind gave up after 25 seconds at +3 and −5, with 80 and 12 cm hanging, and the
  swing still helped. Pressing it again changed nothing. The same happens from −2 and +5 with Hurl back.
- *Getting there.* It took ten circles round the line of the bar with the mouse, from a new swing and
  with a reload after each. Shift slides the seat out first. The short way is to put this in local
  storage under `swing`:

      {"counts":{"left":2,"right":-5},"monitor":{"broken":["over","out_of_reach"]},"is_helped":false,"tab":"a"}

  | Circles    | To the right | From the line | Counts after |
  |------------|--------------|---------------|--------------|
  | 1 backward | 0            | 50 cm         | −1, −1       |
  | 1 forward  | 50 cm        | 30 cm         | 0, −1        |
  | 2 backward | 60 cm        | 50 cm         | 0, −3        |
  | 1 backward | 0            | 50 cm         | −1, −4       |
  | 4 forward  | 50 cm        | 30 cm         | +3, −4       |
  | 1 backward | 0            | 50 cm         | +2, −5       |

**2. In nearly full storage, the kept swing takes the room that a dare needed.**

- *Input.* Open the page with nothing saved. Fill local storage under another key, as another page of
  the same site might, until 160 of its 5,242,880 characters are free. Throw the seat forward at
  11 m/s, which earns Over, and reload.
- *Right answer.* Over is still done. It needs 49 characters, and Must hold 2 and README.md's rule 5
  say that a kept swing never costs a dare. With only 60 or 100 free, the swing isn't saved and Over is.
- *What it did.* It saved the swing, in 136 characters, and said that it couldn't save the dares. After
  the reload the counts were +1 and +1, and no dare was done. It's the same with 140 or 180 free.

### For the owner to decide

- **Must Unwind free counts that are eight or more apart?** It fails on all 12 such pairs when they come
  back, and the swing then stays helped on every visit. Start over frees it, but wipes the sign. You
  accepted this limit when README.md said that no play led there, and the table above shows that play
  does. It takes intent: 1,600 random sessions of 60 moves never got more than five apart.
- **Is Unwind promised at seven apart?** In 4 of 5,000 rough sessions it began at seven apart, on a
  seat that was flying or had a wedged twist, and gave up at eight. In 2 of 6,000 others it took every
  wrap out, but its 25 seconds ended first, so the swing stayed helped.
- **Is it enough to save only in local storage?** README.md says that a killed browser can lose its
  last minute. Killed three seconds after a throw, Chromium lost both the wraps and the new dare.

### What was tried, and held

- **The built page in Chromium:** about 1,400 random throws by mouse and finger, with 550 reloads,
  some in mid-air or with the seat in hand. The counts, sign, help, dares and bests always came back,
  each report's changes matched the counts, and no helped throw earned anything.
- **Coming back:** all 121 pairs of counts, of which Unwind freed the 109 that are up to seven apart.
  Also a restart of the browser, Back, two windows played at once, plain HTTP, storage that's blocked
  or cleared, and twelve damaged swings of up to 3.5 MB.
- **Input and layout:** keys with Ctrl, Alt or Meta, or behind the dialog; letting go over a panel; two
  mouse buttons at once; moves with one time stamp; and windows of four sizes, down to a phone's.
- **The physics, without the page:** each throw button on all 49 promised pairs as they come back, and
  3,200 presses after rough play. Unwind was pressed about 36,000 times, and failed only as above.
- **Dares:** 6,000 random low throws. A few earned Lopsided or So close on the way to a report that
  doesn't show it, or after a chain went over and back. That's within the rules as they're written.

No other browser, real phone or screen reader was tried, and nothing was listened to.
