# A Sheet of Packing Bubbles

This web page is an endless supply of packing bubbles, for restless hands. You can press them with a
fingertip, drive a rolling pin over them, wring the whole sheet into a rope or prick them with a
needle. A pocket that's squeezed flattens, bulges and shows a rainbow of strain before it pops.

## Pop a first pocket

You need Stet, and Node 22.15 or later. Run this in the project's folder:

    stet run --watch

1. Open <http://127.0.0.1:8080/?sheet=1> in a wide window. On a first visit, the counts at the top
   are 160 whole, 0 joined and 0 popped.
2. Press 4 for the needle, and click the sixth pocket of the fourth row. It pops, and the counts are
   159, 0 and 1.
3. Press 1 for the fingertip, and hold the middle of the pocket to its left until that goes flat.
   The counts are 158, 0 and 2, and the gauge says "A seam leaked at 75 kPa."

Each of these keys has a button too.

| Key | Button | What to do with it |
|-|-|-|
| 1 | Fingertip | Press and hold, since a quick tap only dents a pocket. |
| 2 | Rolling pin | Hold it down and drag. The pockets under it slow it down. |
| 3 | Wring | Take hold anywhere and drag. The further you go, the tighter the rope gets. |
| 4 | Needle | Tap a pocket to prick it. |
| R | Fine, Regular, Jumbo | Change rolls. The key goes round them in that order. |
| N | New sheet | Take the roll's next sheet. |
| L | Lamp | See the weak seams, and which film is thin or thick for the roll in play. |
| S | Sound | Turn the sound off or on. |
| ? | Help | Read how it works. |

Without a pointer, the arrows move the aim by one pocket, and Space presses. Hold Space and use the
arrows to roll or wring.

## The rules

Each rule is either proved or only tested. A proof covers all three rolls, any sheet and any loads,
within the limits under [Where the proofs stop](#where-the-proofs-stop).

A *tick* is 5 ms of play. A *landed load* is what a popped pocket has dropped on a neighbor. A sheet
is *still* when the page can stop running its ticks.

### Sheets

| Roll | Pockets | Each one's width | Films | Its pop |
|-|-|-|-|-|
| Fine | 24 by 15 | two thirds | 70 to 130 kPa | a light tick |
| Regular | 16 by 10 | one | 100 to 190 kPa | a crack |
| Jumbo | 8 by 5 | two | 140 to 260 kPa | a deep bang |

These are **proved**, in chambers.stet, roll.stet, sheet.stet, bench.stet and app.stet:

- A new sheet has 360, 160 or 40 pockets, by its roll, all whole and unsqueezed, and no open seam.
- Every pocket is counted as whole, joined or popped, and the three counts add up to the sheet.
- Nothing mends a sheet. A flat pocket stays flat, an open seam stays open, pockets that share their
  air go on sharing it, and no strength changes.
- No pocket pops twice. The page is told of each pop exactly once, of no pop that didn't happen, and
  of each seam that opens.
- A sheet is never still while a hand is on it, or while a pocket with air has a dent or a landed
  load. A flat one is still once it bears no load, no hand is on it, the pin is up and the rope is
  unwound.
- Only three things bring the next sheet: the New sheet button, the shortcut that's listed for N,
  and a sheet whose pockets have all popped and that has no hand on it.

These are **only tested**:

- A roll and a number always give the same sheet, which is as the table says. Its seams lie between
  the pockets that touch, and scale with its films. A few are weak, and never fewer than two.
- A sheet becomes still once it's let go, and a flat one is then replaced.
- For 0.7 seconds after a new sheet comes, and for as long as it's sliding in, a request for another
  is ignored. Under reduced motion it appears at once, and can be pressed at once.

### How a sheet gives way

These are **proved**, in air.stet, strain.stet, sheet.stet, landing.stet and bench.stet:

- Air follows Boyle's law. It pushes back harder the more it's squeezed, and twice the squeeze gives
  at least twice the push.
- In each tick, a pocket with air bears what the tool presses plus its landed load. Joined pockets
  bear the mean of their loads, so a pair takes about twice the press.
- The air then gives or springs back by a fortieth of a pocket's full size. It stops sooner if it
  holds up its load, or is down to a tenth of that size.
- A top feels the pressure inside it, and a seam feels the difference between its two sides.
- If any top or seam has then reached its limit, just one gives way: the one that's furthest past
  it, as a share of that limit. A top wins a tie. The rest wait, which is why a cascade crackles,
  and why a top can read 100% and be spared if its load eases, or be overtaken by a seam.
- An open seam never holds air back. One that opens between two pockets with air flattens neither,
  and the squeeze evens out over every pocket on both sides. One that opens into a popped pocket
  lets the air out, which counts as a pop.
- Pockets that share their air go flat together. Whatever gives way or is pricked opens no other
  seam, and leaves every other pocket's air, and who shares it, as it was.
- All the load of the pockets that go flat lands evenly on their neighbors, which are those that
  have air and share a seam with any of them. If there are none, the table takes it. A landed load
  fades by a fiftieth in each tick, so it's all but gone in a second.

These are **only tested**:

- Pockets share air only through open seams.
- The same presses always pop the same pockets, at any frame rate. Below 20 frames a second,
  everything slows down.

### The tools

These are **proved**, in grid.stet, sheet.stet, bench.stet and app.stet:

- A prick flattens the pocket whose middle is nearest, and those that share its air, whatever their
  film. It doesn't wait for a tick, and it counts as any pop does.
- Nothing is pricked while another tool is in hand or the sheet is twisted, or if the point is off
  the sheet or that pocket is flat. Except during a slide, nothing else stops a prick.
- The needle doesn't squeeze. If no pocket has a dent or a landed load, a prick makes none, and
  nothing gives way under the needle however it's held or dragged.
- Only the code for a press of a pointer or of Space can prick.

These are **only tested**:

- A click, a finger or Space pricks once, as it goes down, however quick or long the press is. It
  pricks nothing during a slide, and a press that pricked nothing at first never pricks later.
- A pocket that's pricked while it's still squeezed lands its load, as it would in a burst.
- A rope unwinds in under a second.
- Several fingers can press or prick at once. Only the first to land steers the pin or the rope, and
  a second takes over when it lifts.
- A fingertip's press stops growing after 1.7 seconds for each pocket that shares the air. Held
  anywhere on a pocket, it pops it in the end, however many are joined to it.
- The tightest wring, or three slow lanes of the pin, pop at least three quarters of a typical
  sheet. They needn't finish it, and are too light for some chains of joined pockets.
- The tools keep their size on the screen. The pin and the rope press as much harder as a roll's
  film is stronger, and a fingertip reaches as far past a Jumbo's rim as past a Regular's.

### Keeping your place

Each roll has one *kept* sheet, with its own number.

These are **proved**, in shelf.stet, sheet.stet and bench.stet:

- Changing rolls puts the sheet in play aside just as it is, touches no other that's been put aside,
  and keeps the tool. A roll that has no sheet starts whole, at the number in play.
- A sheet that was put aside comes back still, with the same number, films and seams, and the same
  pockets whole, joined and popped. The page isn't told of its pops again.
- A sheet that's restored from a save is still, and has the strengths that its roll and number give.
  Either it has just the saved flat pockets and open seams, or it's whole. That match is checked on
  every call.

These are **only tested**:

- You can change rolls at any moment, even during a slide. That lets go of the sheet, and leaves the
  lamp and the sound alone. It neither starts nor ends the pause after a new sheet. Choosing the
  roll in play does nothing.
- Nothing gives way on a sheet that has come back until it's pressed. If it's all flat, it's
  replaced as soon as any pause has ended. A new sheet replaces only its own roll's.
- A sheet is saved as soon as anything gives way, so all three outlast a reload or a closed tab,
  with the same pockets joined. If nothing can be saved, the rolls keep their sheets until you
  leave.
- The sound setting is saved, and so is one running total for all the rolls. A sheet that comes back
  adds nothing to it.
- A real sheet's save is never refused. A save is refused if it's damaged, names a pocket or a seam
  that isn't there, or has an open seam that holds air back, closes a ring or couldn't have opened
  before a top burst. A shut seam is never doubted, since two pricks can leave even a weak one
  between flat pockets. A refused sheet starts whole, and keeps its number if the save can be read.
- With two tabs, the last to change a roll's sheet wins, and putting it aside isn't a change. The
  other tab goes on showing its own, and gets the winner when it next comes back to that roll.
- Back and Forward show the kept sheet of that page's roll, made still, even if it has another
  number, and the address follows. So in one tab they make no flat pocket whole and replace no kept
  sheet. If nothing could be saved, the page has its own sheet if the browser cached it, or else a
  whole one.
- A link or a reload follows its address, as this table says.

| Address | What it opens |
|-|-|
| `/?sheet=42&roll=jumbo` | It opens Jumbo sheet 42, as you left it if it's the kept one. Otherwise it's whole, and replaces the kept one. |
| `/?sheet=42` | It does the same for Regular, which an unknown roll means too. |
| `/?roll=jumbo` or `/?sheet=0` | With no good number, it opens that roll's kept sheet, or any if it has none. |
| `/` | With neither `sheet` nor `roll`, it opens the roll that you used last, or Regular on a first visit. |

### What the page shows

It's **proved**, in bench.stet, that the advice under the sheet is the tool's own, unless that tool
is the rope and some pocket has air.

These are **only tested**:

- In that case, the advice suggests a fingertip once the rope has been at its tightest for a whole
  second in which nothing gave way. That stays until you take hold again, or change tools, sheets or
  rolls. A second hand that lands beside the first doesn't count.
- While the lamp is on, its legend takes the advice's line.
- The gauge shows the top and the seam that are nearest their limits.
- The counts, the picture and the sounds follow the sheet. A leak sighs. A prick makes one pop for
  all the pockets that it lets out, like that of a middling pocket of its roll, and doesn't shake
  the film as a burst does.
- A button that was reached by Tab works by Space or Enter, and keeps the focus. A pointer's press
  on any button gives the focus to the sheet as it begins, or to the help's heading if that's open.
  So even if the press is called off, neither key works that button. Closing the help gives the
  focus to the sheet, unless keys alone were used.
- In any window that's wider than it's tall, from 568 by 260 up, the eleven buttons, the counts, the
  gauge and the sheet all fit at the usual text size. Below a height of 312 the title gives way, and
  below 288 so does the advice's line.
- If the browser's graphics restart, the picture comes back by itself as soon as it can be drawn.

### Where the proofs stop

- They follow one copy of a sheet, in one open page. A link or a second tab can put a fresh or older
  copy in its place. Flat pockets are then whole again, and count again when they pop.
- They're about calls that return, and don't rule out a panic. Most indexes, the sums of loads and
  the layout of a new sheet's seams are checked at run time. A test shows that ten fingers at their
  hardest overflow no sum.
- They take the loads of the fingertip, the pin and the rope as they come. How large those are and
  where they fall is only tested, and so is measuring how near each pocket is to the needle, and
  where the sheet ends.
- They say what a tick does, but not how many ticks a frame runs.
- Of the page's controls, they only say which can bring the next sheet and which can prick. Those
  claims rely on Stet's model of a page, and on its shortcuts to tell which key was pressed. They
  don't rule out a control that starts the same sheet afresh or swaps in a saved one, so tests try
  each key and button on a sheet that's been begun.

## Known limits

- Stet's pages are experimental, and this one has been tried only in Chromium. Tests check which
  sounds are asked for, but nobody has listened to them.
- The tightest wring's sound peaks at up to twice full scale, and may clip.
- A page that the browser only prerenders, and never shows, still opens its address. So it replaces
  a kept sheet that has another number.
- Once storage has filled up, Back may show the last sheet that was saved.
- The gauge's bars vanish in high contrast. With large text on a phone they vanish too, and the
  footer's controls overlap or run off its edges.
- On a phone on its side, the toast that tells of a flat sheet covers the counts for three seconds.
- In a short window, the help has to be scrolled to reach its button.

## Working on it

    stet test            # runs the tests, some of which need Chromium
    stet test --scripts  # also runs those in test/, which drive Chromium themselves
    stet prove           # proves the claims
    stet release         # writes the site to site/dist

The code is in site/src. It draws on a 2D canvas, and shades the plastic and makes the pops itself.

| Part | Files |
|-|-|
| The rules, in whole numbers | air, chambers, strain, sheet, landing |
| The rolls, and their layouts and seeds | grid, roll |
| The tools, and time | tool, grip, finger, pin, wring, bench |
| What's in play | play, feed, report |
| Kept sheets, links, Back and Forward | shelf, saves, address, arrival |
| Input | pointers, keys, focus |
| The views | app, stage, panels, help |
| The picture | painter, viewport, camera, rope, puffs, and paint/ |
| The sound | voices, speaker |

Tests are filed by subject, mostly under their module's name, and share helpers.tests. model.tests
compares sheets of six pockets with a plain model, on generated presses and pricks. The scripts in
test/ try what a page test can't: the back/forward cache, a press that leaves the window and a
restart of the graphics.

The page uses Stet's look, icons, dialog, toasts, tooltips and shortcuts. The tool and roll pickers
are the look's segmented buttons and not widgets/tabs, since they have no panels to switch between,
and the arrows belong to the sheet. The canvas takes its own pointer events and not extra/gestures,
which is for panning and zooming. Sheets are saved through `Storage` and not slots, since a tab
takes in another's sheet only when it comes back to that roll.
