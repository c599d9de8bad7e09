# A Sheet of Packing Bubbles

An endless supply of packing bubbles, for restless hands. Press them with a fingertip, drive a
rolling pin over them, or wring the whole sheet into a rope. Each pocket flattens, bulges and shows
a rainbow of strain before it pops.

It's a web page that draws on a 2D canvas, and it's written in Stet, whose pages are experimental.
It has been tried only in Chromium. It has no picture or sound files for the bubbles, since it
shades the plastic and makes the pops itself.

    stet run --watch    # serves it at http://127.0.0.1:8080, and needs Node 22.15 or later
    stet test           # runs the tests, some of which need Chromium
    stet prove          # proves the claims
    stet release        # writes the site to site/dist

## How to play

| Tool | Key | What to do |
|-|-|-|
| Fingertip | 1 | Press and hold. A quick tap only dents a pocket. Several fingers can press at once. |
| Rolling pin | 2 | Hold it down and drag. The pockets under it slow it down. |
| Wring | 3 | Take hold anywhere and drag. The further you go, the tighter the rope. |

From the keyboard, the arrows aim and Space presses. Hold Space and use the arrows to roll or wring.

- The **gauge** shows the top and the seam that are nearest their limits. Whichever fills first
  gives way.
- The **lamp** (L) shows thin film, thick film and weak seams.
- A **new sheet** comes when you ask (N), or when the last pocket is flat and you've let go.
- A sheet's number is the seed of its strengths, and is in the address, as in `/?sheet=42`. A reload
  gives the same sheet, whole again. Only the running total and the sound setting (S) are saved.

## The rules

These are proved, for any sheet and any loads. The proofs are about calls that return, and don't
rule out a panic.

| Rule | Where |
|-|-|
| Every pocket is counted as whole, joined or popped, and the three counts add up to the sheet. | chambers.stet |
| No pocket pops twice. One that's flat stays flat, and is reported once, when it goes flat. | sheet.stet |
| Pockets that share their air go flat together, and no others go with them. An open seam never holds air back. | chambers.stet, sheet.stet |
| Something gives way exactly when a top or a seam is at its limit, and no other top or seam was nearer its own limit, or further past it. | sheet.stet, strain.stet |
| A seam that opens between two pockets with air flattens neither. | sheet.stet |
| Air pushes back harder the more it's squeezed, and twice the squeeze gives at least twice the push. | air.stet |
| A load squeezes a pocket by at most a fortieth of its room in a tick, and a sheet that bears no load never gets tighter. | sheet.stet |
| All the load of the pockets that go flat is shared evenly among the neighbors that were found, if there are any, and none goes elsewhere. | landing.stet |

The rest is only tested:

- Working out the stress on a top or a seam, which pockets are neighbors, and how the air evens out
  when two pockets join.
- That a number always gives the same sheet, with its own film strengths and a few weak seams.
- The loads that the tools make, and the tick that passes those and the landed loads to the sheet.
- What the page shows and does: the counts, the gauge, the drawing, the pointer, touch, the keys and
  the saved total. Tests read pixels back from the canvas, and check which sounds are asked for.
  Nobody has listened to the sounds.

## What the brief left open

- A top feels the pressure inside it, and a seam feels the difference between its two sides. If they
  tie, the top bursts.
- One thing gives way in each tick of 5 ms, which is why a cascade crackles.
- A seam that opens into a popped pocket lets the air out with a sigh. That counts as popped.
- Joined pockets hold up their loads together, so a pair takes about twice the press.
- A landed load fades in about a second. If no neighbor has air, the table takes it.

## The code

It's all in site/src.

| Part | Files |
|-|-|
| The rules, in whole numbers | air, chambers, strain, sheet, landing |
| The sheet's layout and seeds | grid, roll |
| The tools, and time | tool, grip, finger, pin, wring, bench |
| The page's state, input and views | play, feed, report, stage, keys, panels, help, app |
| The picture | camera, rope, puffs, and paint/ |
| The sound | voices, speaker |

The page uses Stet's look, icons, dialog, toasts, tooltips and shortcuts. The tool picker is the
look's segmented buttons and not widgets/tabs, since it has no panels to switch between. The canvas
takes its own pointer events and not extra/gestures, which is for panning and zooming.
