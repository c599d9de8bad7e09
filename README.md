# A Sheet of Packing Bubbles

An endless supply of packing bubbles, for restless hands. Press them with a fingertip, drive a
rolling pin over them, or wring the whole sheet into a rope. Each pocket flattens, bulges and shows
a rainbow of strain before it pops. Or prick one with a needle, and it pops at once.

It's a web page that draws on a 2D canvas, and it's written in Stet, whose pages are experimental.
It has been tried only in Chromium. It has no picture or sound files for the bubbles, since it
shades the plastic and makes the pops itself.

    stet run --watch     # serves it at http://127.0.0.1:8080, and needs Node 22.15 or later
    stet test            # runs the tests, some of which need Chromium
    stet test --scripts  # also runs those in test/, which drive Chromium themselves
    stet prove           # proves the claims
    stet release         # writes the site to site/dist

## How to play

| Tool | Key | What to do |
|-|-|-|
| Fingertip | 1 | Press and hold. A quick tap only dents a pocket. Several fingers can press at once. |
| Rolling pin | 2 | Hold it down and drag. The pockets under it slow it down. |
| Wring | 3 | Take hold anywhere and drag. The further you go, the tighter the rope. |
| Needle | 4 | Tap a pocket to prick it. Each finger that lands pricks for itself. |

From the keyboard, the arrows aim and Space presses. Hold Space and use the arrows to roll or wring.
A button that was reached by Tab works by Space or Enter, and keeps the focus. A pointer's press on
any button gives the focus to the sheet as it begins, so even if it's called off, neither key works
that button. In the help, the focus goes to the heading. Closing the help gives it to the sheet,
unless keys alone were used.

- The **needle** pricks once as a click, a tap or Space goes down, and no more if it's held or
  dragged. The pocket whose middle is nearest goes flat, however strong its film, and is heard,
  counted and saved like any pop. Nothing happens if that pocket is already flat, if the point is
  off the sheet, while a new sheet slides in, or until a rope has unwound, which takes under a second.
  The needle doesn't squeeze, so on a sheet at rest it dents no neighbor, opens no seam and starts no
  cascade.
- The **gauge** shows the top and the seam that are nearest their limits. Whichever fills first
  gives way, unless it has to wait its turn in a cascade.
- The **advice** under the sheet suggests a fingertip once the rope has been at its tightest for a
  whole second in which nothing gave way, if some pocket has air. That stays until you take hold
  again, or change tools, sheets or rolls. A second hand that lands beside the first doesn't count.
- The **lamp** (L) shows weak seams, and which film is thin or thick for the roll in play. Its legend
  takes the advice's line.
- A **new sheet** comes when you ask (N), or when the last pocket is flat and you've let go. For 0.7
  seconds after it comes, and for as long as it's sliding in, a request for another is ignored.
  Under reduced motion it appears at once, and can be pressed at once.
- In any **window** that's wider than it's tall, from 568 by 260 up, the eleven buttons show whole at
  the usual text size. Below a height of 312 the title gives way, and below 288 so does the advice,
  with the lamp's legend.
- If the browser's graphics restart, the **picture** comes back by itself as soon as it can be drawn.
- There's one **running total** for all the rolls. It's saved, and so is the sound setting (S).

## The rolls

Pick one by its button, or by R, which goes Fine, Regular, Jumbo and round again.

| Roll | Pockets | Each one's width | Films | Its pop |
|-|-|-|-|-|
| Fine | 24 by 15 | two thirds | 70 to 130 kPa | a light tick |
| Regular | 16 by 10 | one | 100 to 190 kPa | a crack |
| Jumbo | 8 by 5 | two | 140 to 260 kPa | a deep bang |

A roll and a number always give the same sheet. Its seams scale with its films, and a few are weak.
The tools keep their size on the screen, and an arrow moves the aim by one pocket. A fingertip that's
held anywhere on a pocket pops it in the end. The tightest wring, or three slow lanes of the pin, pop
at least three quarters of a typical sheet.

## Keeping your place

- Each roll has one sheet on the go, with its own number. A roll that you've never used starts at
  the number of the sheet in play. A new sheet replaces only its own roll's.
- Changing rolls lets go of the sheet and puts it aside, at any moment, even during a slide. It
  starts no pause, and leaves the tool, the lamp and the sound alone. Choosing the roll in play does
  nothing.
- A sheet comes back as you left it, but at rest, and adds nothing to the total. If it's all flat,
  it's replaced as usual.
- A sheet is saved as soon as anything gives way, so all three outlast a reload or a closed tab. If
  what's saved is damaged, or no sheet could have got that way, that sheet starts whole. If nothing
  can be saved, the rolls keep their sheets until you leave.
- **Back and Forward** show the kept sheet of that page's roll, at rest, even if it has another
  number, and the address follows. They replace no kept sheet, and add nothing to the total. If
  nothing could be saved, the page has its own sheet if the browser cached it, or else a whole one.
- **With two tabs, the last to change a roll's sheet wins.** The other tab goes on showing its own,
  and gets the winner when it next comes back to that roll. Putting a sheet aside doesn't change it.
  A reload follows its address, so it replaces a kept sheet that has another number.

| Address | What it opens, as a link or a reload |
|-|-|
| `/?sheet=42&roll=jumbo` | Jumbo sheet 42, as you left it if it's the one that's kept. Otherwise it's whole, and takes the kept one's place. |
| `/?sheet=42` | The same for Regular, which an unknown roll means too. |
| `/?roll=jumbo` | With no good number, that roll's kept sheet, or any if it has none. |
| `/` | The roll that you used last, or Regular on a first visit. |

## The rules

These are proved, for all three rolls, any sheet and any loads, within the limits that follow the
table. A *tick* is 5 ms of play. A *landed load* is what a popped pocket has dropped on a neighbor. A
sheet is *still* when the page can stop running its ticks.

| Rule | Where |
|-|-|
| Every pocket is counted as whole, joined or popped, and the three counts add up to the sheet. | chambers.stet |
| A new sheet has 360, 160 or 40 whole pockets, by its roll, none of them squeezed, and no open seam. | roll.stet, bench.stet |
| No pocket pops twice, whatever the hands do. The page is told of each pop exactly once, of no pop that didn't happen, and of each seam that opens. | bench.stet |
| Nothing mends a sheet. A flat pocket stays flat, an open seam stays open, pockets that share their air go on sharing it, and no strength changes. | sheet.stet, bench.stet |
| Pockets that share their air go flat together, and no others go with them. An open seam never holds air back. | chambers.stet, sheet.stet |
| A top feels the pressure inside it, and a seam feels the difference between its two sides. | sheet.stet |
| In a tick, something gives way exactly when a top or a seam has reached its limit. If several have, it's the one that's furthest past it, as a share of that limit. A top wins a tie. | sheet.stet, strain.stet |
| A seam that opens between two pockets with air flattens neither. The squeeze evens out over every pocket on both sides, however many each has. | sheet.stet |
| When a top or a seam gives way, that opens no other seam, and leaves every other pocket's air, and who shares it, as it was. | sheet.stet |
| Air follows Boyle's law. It pushes back harder the more it's squeezed, and twice the squeeze gives at least twice the push. | air.stet |
| In each tick, air gives or springs back by a fortieth of a pocket's full size. It stops sooner if it then holds up its load, or is down to a tenth of that size. Joined pockets bear the mean of their loads, however many they are. | air.stet, sheet.stet |
| All the load of the pockets that go flat is shared evenly among their neighbors, if there are any, and none goes elsewhere. A neighbor has air, and shares a seam with any one of them. That load fades by a fiftieth in each tick. | landing.stet |
| In each tick, under every tool, a pocket with air bears what the tool presses plus what has landed on it. Then the sheet gives way if it has to, and that load lands. | bench.stet |
| A prick flattens the pocket whose middle is nearest, and those that share its air, whatever their film. It opens no seam, and leaves every other pocket's air as it was. Except during a slide, it does nothing only if another tool is in hand, the sheet is twisted, the point is off the sheet or that pocket is flat. | bench.stet, sheet.stet, grid.stet |
| The needle never pricks while the sheet is twisted. | bench.stet, app.stet |
| If no pocket has a dent or a landed load, a prick makes none. Nothing then gives way under the needle, however it's held or dragged. | bench.stet |
| A sheet is never still while a hand is on it, or while a pocket with air has a dent or a landed load. | bench.stet |
| A flat sheet is still once it bears no load, no hand is on it, the pin is up and the rope is unwound. | bench.stet |
| The advice is the tool's own, unless that tool is the rope and some pocket has air. | bench.stet |
| Changing rolls puts the sheet in play aside just as it is, and touches no other that's been put aside. The tool stays. A roll that has no sheet starts whole, at the number in play. | shelf.stet |
| A sheet that was put aside comes back still, with the same number, films and seams, and the same pockets whole, joined and popped. The page isn't told of its pops again. | shelf.stet, bench.stet |
| A sheet that's restored from a save is still, and has the strengths that its roll and number give. Either it has just the saved flat pockets and open seams, or it's whole. That match is checked on every call. | bench.stet, sheet.stet |
| Only the code for a press of a pointer or of Space can prick. That it runs just as one goes down, and not on a drag, a repeating key or a frame, is only tested. | app.stet |
| A sheet is only declared flat, which brings another by itself, when every pocket has popped and no hand is on it. | bench.stet, play.stet |
| Nothing else brings the next sheet but the New sheet button and the shortcut that's listed for N. No other key or button does, and no frame, task or pointer on the stage. | app.stet, keys.stet |

Where the proofs stop:

- They follow one copy of a sheet, in one open page. A link or a second tab can put a fresh or older
  copy in its place. Flat pockets are then whole again, and count again when they pop.
- They're about calls that return, and don't rule out a panic. Most indexes, and the sums of loads,
  are checked at run time. So is the layout of the seams that a new sheet is given.
- They take the other three tools' loads as they come, and don't say how large they are or where
  they fall.
- Measuring how near each pocket is to the needle, and where the sheet ends, is only tested.
- They say what a tick does, but not how many ticks a frame runs.
- Only the last three rules are about the page's controls. They rely on Stet's model of a page, which
  is experimental, and on its shortcuts to tell which key was pressed.
- They don't rule out a control that starts the same sheet afresh, or swaps in a saved one. So tests
  try each key and button on a sheet that's been begun.

The rest is only tested:

- That the seams lie between the pockets that touch, and that pockets share air only through open
  seams. model.tests compares sheets of six pockets with a plain model, on generated presses and
  pricks.
- That a roll and a number always give the same sheet, with its own films and a few weak seams, and
  that the same presses on a Regular sheet pop what they did when it was the only roll.
- That a real sheet's save is never refused, and gives back the same joined pockets. Generated plays
  on all three rolls check that. Which saves are refused is tested by examples.
- That nothing gives way on a sheet that has come back, until it's pressed.
- When a sheet is saved, which one a link opens, and what happens with two tabs or a full storage.
- That in one tab, Back and Forward make no flat pocket whole and lose no kept sheet. Drawn walks
  through a tab's history check that, with the browser's back/forward cache and without it.
- The loads that the tools make, with one hand or two, and that the frame rate doesn't change what
  happens. Below 20 frames a second, everything slows down.
- That a held fingertip pops a chamber of any size, and a pocket from its rim, and that ten at their
  hardest overflow no sum. How much of a sheet the pin and the rope pop.
- That each press of the needle pricks once, however quick or long it is, and that none pricks
  during a slide. That a rope unwinds in under a second.
- That a sheet comes to rest once it's let go, and that a flat one is then replaced.
- Just when the rope's advice comes and goes, against a history of the ticks, on generated gestures.
- The pause after a new sheet, and who has Space after each button is worked by pointer or by key,
  or after a press on it is called off.
- That the buttons, the counts, the gauge and the sheet fit, in drawn windows, under each advice.
- That each roll is drawn as before once the browser's graphics have restarted.
- What the page shows and does: the counts, the gauge, the drawing, the pointer, touch, the keys and
  the saved total. Tests read pixels back from the canvas, and check which sounds are asked for.
  Nobody has listened to the sounds.

## What the brief left open

- A top feels the pressure inside it, and a seam feels the difference between its two sides. If they
  tie, the top bursts.
- One thing gives way in each tick of 5 ms, which is why a cascade crackles. The rest wait, so a top
  can read 100% and be spared if its load eases, or be overtaken by a seam. A prick doesn't wait.
- Only the first finger to land steers the pin or the rope. When it lifts, a second takes over.
- The pin and the rope needn't finish a sheet, and are too light for some chains of joined pockets.
  A fingertip that's held long enough pops any of them.
- A seam that opens into a popped pocket lets the air out with a sigh. That counts as popped.
- Joined pockets hold up their loads together, so a pair takes about twice the press. A fingertip's
  press stops growing after 1.7 seconds for each pocket that shares the air.
- A prick lets out all the pockets that share the air, with one pop. If they were still squeezed, as
  just after a fingertip's press, that load lands on their neighbors as it would after a burst.
- A prick sounds as a middling pocket of its roll does. It doesn't shake the film, as a burst does.
- A press of the needle that began during a slide, or while a rope unwound, pricks nothing later.
- A landed load fades in about a second. If no neighbor has air, the table takes it.
- Every sheet has at least two weak seams. The pin and the rope press as much harder as a roll's film
  is stronger, and a fingertip reaches as far past a Jumbo's rim as past a Regular's.
- Changing rolls doesn't end a pause that a new sheet began. A flat sheet that comes back during one
  is replaced when it ends.
- An address is bare if it has neither `sheet` nor `roll`. So `/?sheet=0` opens Regular's kept sheet.
- A save is refused if it names a pocket or a seam that isn't there, or has an open seam that holds
  air back, closes a ring, or couldn't have opened before a top burst. A shut seam is never doubted,
  even a weak one between flat pockets, which two pricks can leave. A refused sheet keeps its number
  if the save can be read.

## Known limits

- A page that the browser only prerenders, and never shows, still opens its address. So it replaces a
  kept sheet that has another number.
- The tightest wring's sound peaks at up to twice full scale, and may clip.
- The gauge's bars vanish in high contrast. With large text on a phone they vanish too, and the
  footer's controls overlap or run off its edges.
- On a phone on its side, the toast that tells of a flat sheet covers the counts for three seconds.
- In a short window, the help has to be scrolled to reach its button.
- Once storage has filled up, Back may show the last sheet that was saved.

## The code

It's all in site/src.

| Part | Files |
|-|-|
| The rules, in whole numbers | air, chambers, strain, sheet, landing |
| The rolls, and their layouts and seeds | grid, roll |
| The tools, and time | tool, grip, finger, pin, wring, bench |
| Sheets that are put aside, and saved | shelf, saves |
| The page's state, input and views | play, feed, report, stage, keys, panels, help, app |
| The picture | camera, rope, puffs, and paint/ |
| The sound | voices, speaker |

The page uses Stet's look, icons, dialog, toasts, tooltips and shortcuts. The tool and roll pickers
are the look's segmented buttons and not widgets/tabs, since they have no panels to switch between,
and the arrows belong to the sheet. The canvas takes its own pointer events and not extra/gestures,
which is for panning and zooming. Sheets are saved through `Storage` and not slots, since a tab takes
in another's sheet only when it comes back to that roll.
