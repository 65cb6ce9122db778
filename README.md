# The Empty Playground Swing

This is a web page for doing all that a playground monitor forbids. It has a chain swing in an empty
park, and a sign with nine rules to break. You can shove the seat crooked, wind it into a dizzy spin, or
hurl it over the bar so that it hangs shorter each time. There are also eight dares, which only count by
hand. Your swing and your dares are still there when you come back.

The page is written in Stet and drawn on a 2D canvas.

## How to start it and play

You need Stet, and Node 22.15 or later. Run this in the project's folder, and open
http://127.0.0.1:8080.

    stet run --watch

Try this first, on a new swing. If you've played before, press **Start over** to get one.

1. Press **Hurl**. The seat goes over the bar, and the report gives 10.5 m/s, 182 cm above, +1 and +1.
   The sign has three rules crossed out.
2. Wait a minute for the seat to settle. Each chain now hangs 153 cm.
3. Press **Unwind**. Each chain hangs 180 cm again, and "Do not unwind it yourself" is crossed out too.

The buttons do each trick for you, and each shows its key. To play by hand, catch the seat with a mouse
or a finger. What happens next depends on the grip:

- **Throw** moves it the way that a swing goes. Let go with a flick. A weak throw goes slack and
  crashes back, and a hard one wraps the bar. You can also carry it over.
- **Shove** holds it by one end, and moves it crooked.
- **Twist** winds the chains together as you stir round the seat.

With Throw or Shove, hold Shift to slide or flick the seat along the bar. Drag the park or press ←
and → to look round, and scroll, pinch or press + and − to zoom.

The dares are listed on the page, each with a hint. For your first, flick the seat forward hard enough
to take it over the bar.

## What is proved, and what is only tested

The bookkeeping is proved. Short of Start over, a chain's count of wraps changes just when its hook
passes over the bar, except that an unwrapped chain can go round the bar's free end. A chain's hanging,
wrapped and twisted lengths always add up to 180 cm, and below the bar it hangs in full once its wraps
and twist are out. A throw earns no dare if a button has helped the swing. A kept swing comes back with
exactly its counts, or not at all.

Those proofs take the measurements on trust, such as where a hook is and how fast a throw was. The
measurements are only tested, and so are how the seat moves, where the buttons throw it, that Unwind
frees every swing, that the page saves the right swing and dares, and all that it draws and shows.
[The checks in detail](#the-checks-in-detail) says just where each proof stops.

    stet prove
    stet test           # the page tests need Chromium, and --scripts adds the one of forced colors

## The exact rules

### The rules that always hold

1. Each chain has an exact signed count of its wraps, which changes only when its hook passes over
   the bar's axis. Forward is positive. **Unwind** doesn't reset the counts: it carries the seat back over.
   Only **Start over**, which hangs a new swing, clears them. A kept swing comes back with exactly
   the counts that it was left with, even if the seat was in the air or in your hand.
2. Wrapping and twisting use up hanging length, and unwinding gives all of it back. A chain is
   180 cm long. Each turn round the bar takes 36 cm, once the chain is above level. Each turn of
   twist takes 7 cm, once the chains have crossed.
3. Once a wrapped chain's hook is past the free end, the chain goes over only if the hook crosses at
   least half as far above the axis as it is past the end: 30 cm up, at 60 cm out. Any lower, it
   keeps its count. That's so for every grip and button, and in free flight.
4. A chain with no wraps misses the bar if it's past the end by 35 cm out from the axis, or at its
   hook if that's nearer. So the left chain goes uncounted when its hook passes close to the bar and
   only just beyond the end. A twisted chain is judged by its braid, and by its hook being past the end.
5. A kept swing, however damaged, never stops the page from playing, and never costs a dare. Whenever
   the dares would fit in the browser's storage without it, they're saved, and it's dropped without a
   word. It stays if both fit, or if the dares wouldn't fit anyway.
6. Twisted chains spin the seat back, whatever the counts. Two minutes after it's let go, neither chain
   shows any twisted length, unless the seat is jammed with its middle within 70 cm of the bar's axis.
7. A seat that nothing touches settles, and stays settled. Two and a half minutes after it's let go, or
   after the page opens, whatever motion it has left is stopped, so Spin shows 0 rpm from then on.
8. One press of Unwind frees any swing that can be reached or come back to. An ordinary swing
   takes a few seconds, and none may take more than a minute.
9. The counts are never ten apart, since at +5 and −5 the seat couldn't reach the free end to be freed.
   So when a swing that's nine apart goes over, the hook that would make ten waits for the other.

### The report

A *throw* begins when the pointer, or any stunt button but Unwind, lets go of the seat. It ends when
the pointer or a button next takes hold. Its report fills in as it flies, and stays until the next
throw, Start over or a reload. It gives the seat's speed at release, the highest that its middle got
above or below the bar's axis, the change in each count, and the fastest spin.

Simply dropping the seat is a throw, and so is a touch that's interrupted. Push and Shove crooked take
hold and let go in one instant. A button that takes the seat out of your hand isn't a throw of yours.

### The dares

A throw can earn dares only if both hooks were below the bar at release. It's judged whenever both are
below the bar, by its figures as the report rounds them, and may earn several. A *low start* is a
release with no wraps, and the seat's middle under 1 m above the ground.

1. **Over:** both counts go up.
2. **Backward:** both counts go down.
3. **Twice round:** both go up by two or more, or both go down by two or more.
4. **Lopsided:** one count changes, and the other doesn't.
5. **Put it back:** from two or more wraps on each chain, either way round, to 0 and 0.
6. **So close:** from a low start, it rises 100 cm or more above the bar, and comes down with neither
   count changed.
7. **Just enough:** from a low start at under 10.0 m/s, both counts change.
8. **Dizzy:** let go with the Twist grip, it spins at 160 rpm or more. The grip is the one that caught it.

The last three each show the best of the throws that did them: the highest, the gentlest and the
fastest. A new dare or best is announced under the report, once for each throw, and that stays until
the next throw, stunt or Start over. It has no figure, since a spin is still rising when it passes the
old best. For Lopsided without a keyboard, take the Shove grip and flick hard to the left.

Pressing any stunt button or its key, even Unwind, makes the swing *helped*, and a helped swing's
throws earn nothing. It stays helped until Unwind has finished freeing it, or until Start over. An
Unwind that's interrupted, or that gives up, hasn't finished. A reload doesn't end the help.

Dares and bests are kept in the browser, through Start over and a reload, and are shared by its tabs.
Only **Forget my dares** takes any away, but see [Limits](#limits). It asks first, and a throw from before
it earns nothing more, in any tab. If the browser can't save, the page says so, keeps them until it's
closed, and tries again when the seat is next caught, or a stunt or Start over is pressed. If what's
saved can't be read, the page starts with none done, and sets that aside when it next saves them.

### The throw buttons

Each one draws the seat back, steadies it, turns it straight unless it's wound up by more than a turn
and a half, and throws it from below the bar.

- **Hurl** takes both chains over the bar once, forward, and **Hurl back** takes both over once,
  backward, whether that adds a wrap or takes one off.
- **Hurl crooked** takes the left chain over once, forward. The right one goes over once with it, or
  not at all. From a new swing, the first two presses leave the right chain at 0. If the right chain
  is wrapped, or the left is two wraps ahead, it's thrown straight and both go over.
- **Weak throw** changes neither count. On an unwrapped swing it goes slack and crashes back.
- A chain with five wraps has run out, so a hurl that would give it a sixth is only a weak throw,
  and changes neither count. A hurl the other way works as usual.

That holds once the last throw has come down, whether the seat is at rest or still swinging. A seat
that's lying on the bar hasn't come down. There's no promise of where it goes while either chain
shows any twisted length, even if the twist is wedged, or where the two counts differ by more than
two. It's still thrown, though: a seat that can't be straightened in four seconds is thrown as it is.

### Coming back

After a reload or on a later visit, the page opens with the swing that you left. The seat hangs at
rest with any twist gone, and nothing holds it. The grip, the view and the sound aren't kept.

The sign and the monitor's remark are as they were, and the whistle doesn't blow for those rules
again. The monitor doesn't look until you play. So if it had yet to notice how the swing now hangs,
as when you left in mid-throw with one chain over, it notices then.

Start over hangs a new swing with a clean sign, and that's then the one that's kept. Forget my dares
leaves the swing and the sign alone.

With several tabs, the swing that's kept is the one that was last *played with*: caught, let go, given
a stunt or started over. Opening a tab, looking round and choosing a grip aren't play, and nor is a
seat flying on by itself. A tab that's open keeps its own swing, whatever the others do.

If the browser can't save the swing, the page plays on without a word. If what's kept can't be read, or
is impossible, the page opens with a new swing and a clean sign. It's impossible if a chain has more
than five wraps, if the counts are ten apart, or if the sign has a rule crossed out twice or doesn't fit
the counts, as when a wrapped swing has never been over the bar.

What other pages have stored is never touched.

### The free end

The bar has a free end on purpose. If both ends were held, the chains and the seat would make a
closed loop, and one chain could never stay wrapped alone. Here a seat that leans out to the right
as it goes over takes its right chain round the end, and only the left one wraps. Chains that are
twisted together follow their braid, so that has to lean clear of the end too.

A loop never slips off the end. Where a pass would be too low for rule 3, the hook is held back as if a
thin wall stood on the line of the bar. The hook stays on the side that it rose on, so the seat tips,
lags behind the pointer or glances off, and small circles get nowhere. Bring it down, or lift it high
enough to go over, and it follows freely again. The wall never pushes upward.

The wrapped length goes on following the hook, so one wrap shows anything from 9 to 45 cm, as it does
alongside the bar. A slack loop stays draped over the bar, and what lies there loosely is counted as
hanging. Pulled taut, it lies along the bar.

### Narrow windows and forced colors

In a narrow window the counts and the report come straight under the swing, and the close-up of the
bar is in the bottom right corner.

With forced (high-contrast) colors, a broken rule has a plain line through it. In a chain's bar the
hanging part is solid, the wrapped part hollow and the twisted part striped. The chosen grip and the
running stunt are in reverse.

## The checks in detail

### Proved

The motion goes in *steps*, 480 to the second. The proofs are about the rules for each step. The
measurements that they take on trust are where a hook is, the angle within a turn, whether a start is
low, which grip let go, and a throw's speed, height and spin.

**Counts**

- Apart from Start over and opening the page, only a step moves the seat or changes a count. Taking
  hold, letting go and pressing a stunt button don't.
- Whatever the hand or a stunt does, a chain's count changes by one when its hook passes over the bar's
  axis, up for forward and down for backward, and at no other time. So swinging underneath never
  counts, nor does rising and falling back, and going back over undoes a pass.
- The one exception is an unwrapped chain that leans past the free end, which stays unwrapped. That
  can't happen while its hook is alongside the bar. Which chains lean far enough is only tested.
- The twist is read at every step, whatever the wraps are, and its count follows the readings. That
  they're close enough together not to miss a turn is only tested.
- The counts are never more than nine apart. A step that would make ten is refused, and that the seat
  then goes on over the bar is only tested.

**Settling**

- From 150 seconds after the seat was last held or given a stunt, or after the page opens, no step moves
  it or changes a count, and it has no speed or spin. It isn't stopped that way any sooner, or while
  it's held. That it has all but come to rest by then, and that its twist has run out, are only tested.

**Lengths**

- A chain's hanging, wrapped and twisted lengths are never negative, and add up to exactly 180 cm,
  also when they're rounded for the page.
- Winding further never lengthens a chain. After the first, each wrap costs 36 cm and each turn of
  twist 7 cm, until the chain runs out.
- A chain that has no wraps, isn't crossed with the other and is below the bar hangs in full,
  whatever was done to it before.

**Buttons**

- Unless it's interrupted, Unwind doesn't let go until every wrap and twist is out, or a minute has
  passed. That it frees the swing in that time is only tested.
- Unless it's interrupted, a throw button throws the seat within four seconds, whatever state the swing
  is in. How hard it throws, and where the seat goes, is only tested.
- A stunt makes the swing helped. Short of Start over, the help ends just when Unwind finishes within
  its minute, with every wrap and twist out.

**Reports, dares and the sign**

- While a throw is in the air, its report's changes are exactly what the counts have done since the
  release, and its height and spin are the greatest at any step. Nothing that happens while the seat
  is held changes a report, or what it earned.
- A throw earns nothing if it's let go on a helped swing, or with a hook above the bar. Any other earns
  just the dares and bests that its report meets while both hooks are below the bar.
- What each dare asks for, and which figure is its best, is only tested, apart from three things. No
  dare but So close or Dizzy is earned with both counts unchanged, Lopsided needs the two to change
  differently, and So close and Just enough need a low start.
- Adding a throw's dares to the list, or another tab's, makes none up, loses none and makes no best
  worse, unless that tab has forgotten them since. Dares from before a forgetting are ignored, and
  Forget my dares acts only after a yes. That the page adds the right dares, saves them, and loses them
  in no other way is only tested.
- The monitor never takes back a rule that it has crossed out, or crosses one out twice. When it
  crosses one out is only tested.

**Coming back**

- A kept swing is restored whole or not at all: with exactly the counts, the crossed-out rules and the
  help that were saved, and no turn of twist. One with more than five wraps, or with counts ten apart,
  is never restored. That the seat has settled with those counts, within its chains' reach, is checked
  each time that it's hung.
- That every real swing is restored, that the page saves the latest one and opens with it, and which
  tab's is kept, are only tested.
- Loading the swing saves nothing, and saving it never writes over the dares. The page writes to no key
  but `swing`, `dares` and `dares.unread`, which holds dares that couldn't be read.
- A save of the dares never ends in failure without the swing having been asked to give way. That it
  does give way, that the dares are then saved, and that damage never stops the page, are only tested.

### Checked at every step

No step leaves a hook inside the bar, or more than 1 cm beyond the reach of its hanging length. Nor
does one change a wrapped chain's count by a pass that's too low beyond the end. A step that would is
refused, and it's proved that nothing skips the check. It's also proved that a pass is taken as too
low if it's low from start to finish, and never if it's high enough, or alongside the bar, from start
to finish. Judging the passes in between, and the check's measurements, are only tested.

### Only tested

- Each step of generated blows, hauls, stunts and rough play, against a referee that has its own
  figures and geometry. It checks every pass over the bar, its height beyond the end and every miss,
  that no hook cuts through the bar, each chain's lengths and slack, and that the twist gains or loses
  a turn only where the chains cross.
- Beyond the end: that a hook that's high enough does go over, that one that isn't is turned aside
  without freezing, and that a seat with one or two wraps doesn't climb over while it's held a meter
  or more out, at up to the bar's height.
- The motion: the pendulum's period, slack throws and crashes, the lift and the back-and-forth of a
  twist, one-chain wraps, that a free swing doesn't gain noticeable energy, and that rubbing never speeds
  up a seat's turning.
- That a twist runs out within two minutes, after Wind up on every pair of counts, and after random
  twists and throws by hand.
- What the throw buttons do. Each is pressed at every pair of counts within the limits, and on
  seats that swing, spin and tumble at random. Every pass over the bar is checked, and so is that the
  hand has let go before it. Outside the limits, it's checked that the seat flies off.
- That Unwind gives back all of the length: on every kept swing, on twisted, wedged and snagged ones,
  and after random play of every kind, including on counts that are far apart. On a few swings it's
  timed too, so that the loss of a move shows.
- That an untwisted chain that has settled is drawn going round the bar as often as the figures say,
  and twisted ones round each other, that a chain that misses the bar is drawn clear of its end, and
  that a slack one that's held up beyond the end is drawn with all its loops on the bar.
- That a flick sends the seat on as the hand was moving it.
- Reports and dares in random play, against an onlooker who works them out from a film of each throw,
  and that they're the same at 1, 10 and 144 frames a second.
- That each dare can be done with a mouse, and with one finger on a phone, and how high a low start is.
- Two tabs, reloads, forgetting in mid-throw, and storage that's full or unreadable. What's put in the
  live region is tested, but no screen reader has been tried.
- That every possible pair of counts comes back hanging still, and that no haul or flick gives a chain
  a sixth wrap.
- That a swing that's left at any moment of random play comes back, and that a damaged one is refused
  or can be played. On the page: reloads in mid-throw and mid-stunt, seats that fly in two tabs at once,
  storage that's full or has just enough room for a dare, and a damaged swing that fills it.
- The page: its figures, the seat's place on the canvas, the sign, the keys, touch, interrupted
  gestures and a phone's layout. Which noises are made is tested, but not how they sound. Forced colors
  are tested in light and dark, as Chromium emulates them.

## Limits

Stet's pages are experimental, and this one has only been tried in Chromium.

The chains are weightless, and touch only the bar and each other's braid, so a slack one can be seen
to pass through the seat or the other chain. A slack loop that's thrown over the bar without its hook
drops through the bar. A twist that's wedged right against the bar can be drawn on the wrong side of
it, so that a chain seems to have one wrap more or less than it has.

Beyond the end it's the hooks' height that counts, and not the plank's. A seat that's held within a
hook's reach of that height, or against the end of the bar, or hauled hard on three or four wraps, can
tip until a hook is high enough. It may then go over after the hand has stopped.

A seat that has overshot its chains is reeled in at once, which in rough play has been by up to 20 cm.

The twist is the seat's turn as it's seen along the chains. So it can change by about half a turn in
an instant, when the seat cartwheels or swings out in line with the bar.

A seat can jam near the bar, and it then stays there until a button or the pointer takes hold of it. A
twist jams with it, and may have many turns. It doesn't take a hand: Hurl three times, Wind up and Hurl
sticks at +4 and +4 with 1.9 turns, and Wind up alone leaves most of a turn at +4 and +4, or at +3 and
+4. Unwind frees a jam, and a hurl the other way often does. A jammed seat may rattle until rule 7
stops it.

Unwind would give up after a minute. No swing is known that makes it do so, and the slowest known takes
24 seconds.

A hard throw can also leave the seat lying on the bar, with a hook above it, so that it never comes
down. A throw button usually lifts it off first, but may take a chain over the bar in doing so.

A seat that straddles the bar can have both hooks below it for an instant, with one chain over, and
then slide off and take the other over too. It's judged in that instant, so it earns Lopsided though
its report ends at +1 and +1. It's rare, and has only been seen with Shove.

If the dares have ever been forgotten, and the site's data is cleared while a tab is frozen or has been
left for another page, waking that tab wipes any dares that other tabs have earned since. It takes them
for dares from before the forgetting. A tab that's awake when the data is cleared does no harm.

A browser has no lock on its storage. So if two tabs save their swings within a few milliseconds, the
one that's kept may be the wrong one, until either is next played with.

A browser that's killed outright can lose its last minute of saves, both the swing and the dares.

On a very small phone, such as 375 by 553, a long remark takes two lines, and the title's panel then
covers the bar. The close-up still shows its wraps.

## The code

Everything is in site/src, apart from the script in test/ that looks at the page with forced colors.

- **rules/** counts turns, shares out length and judges the dares, in whole numbers.
- **physics/** hangs a rigid seat from that length.
  - swing.stet takes one step. Its parts in swing/ are the forces, the check and the count of each move,
    and the ways out of a snag. seat, rigging, contacts and frame give it the shapes and their limits.
  - hand.stet is what a hand can do. stunts.stet uses it for the buttons, and unwind.stet for Unwind.
  - playground.stet runs all that by the clock, with flight.stet, which follows a throw, and droop.stet,
    which sags a slack chain. resting.stet hangs a kept swing.
- **picture/** has the camera, and paints the park and the swing.
- **The state** is in game.stet. grab.stet turns the pointer into a hand, and monitor.stet crosses out
  the sign's rules.
- **Saving** starts in play.stet, which every kind of play goes through. progress.stet saves the dares.
  kept.stet says what's kept of a swing, and keeper.stet saves it.
- **The page** is app, stage, screen, controls, gauges, last_throw, dare_list, sign, noises and sound.

A new kind of play needs a function in game.stet, and one in play.stet that calls it and then `record`.
A function that's added to game.stet needs a claim of its own, for it to stay proved that only a step
moves the seat or changes a count.

Tests are beside the code that they test. The page's share helpers.tests. Those of the physics share
physics/helpers.tests, and physics/rough_play.tests, which draws play from a seed. The referee and the
onlooker, in physics/ too, have their own figures and must not call the code that they judge.

The page uses Stet's look, icons, shortcuts, dialog, storage, extra/gestures and extra/space. It leaves
out toasts, since one throw can break three rules or earn three dares, and their notices would cover
the swing or its report. The dares are a checklist with nothing to sort, so they aren't a data_table.
The camera's keys are shortcuts, since gestures.key ignores a key while a button has the focus.
The swing is kept with plain Storage and not in a slot. A slot follows the other tabs, and sets aside a
copy of what it can't read, which could take the room that the dares need. The dares are read
through a slot but written with plain Storage, since a slot stores a note of its own before it saves.
