# Reviews

These are as they were written. The owner has since settled each finding, and README.md says what
holds today.

## 2027-01-09, of bec901c

I drove the built site in Chromium 156, by mouse, keys and emulated touch. I tried double and
chorded clicks, letting go off the stage, the help and the focus, odd links, damaged and blocked
storage, two tabs, Back and Forward, 30 window sizes, the tightest wring on Fine and a graphics
reset. In about 1,000 random steps, with changes of roll and 26 reloads, the counts always added up,
nothing mended, and the saves and the total matched the page. I didn't listen to the sound, or try a
real phone or another browser.

Counts are whole, joined and popped. Each case starts with nothing saved.

### Bugs, worst first

**1. Back brings up an old copy of the sheet, and the next pop erases the saved one.**

- Input: in one tab, open `/?sheet=1`, press 4 and prick the first pocket. Go to `/` in that tab,
  which shows the same sheet. Press 4 and prick all 16 of the second row, for 143, 0, 17. Press the
  browser's Back, click the first pocket of the second row, and reload. Chromium's back/forward cache
  has to be on, as it is by default.
- Right answer: 143, 0, 17 throughout, with a total of 17. README.md says that an address gives the
  kept sheet as you left it, that a flat pocket stays flat and that none pops twice. It lets off
  only a second tab.
- What it did: after Back it showed 159, 0, 1, with the second row whole again. The click popped that
  pocket a second time, and the total went to 18. After the reload it was 158, 0, 2, so 15 pops were
  gone from the save, with no warning.

**2. On a short phone that's on its side, Lamp, Sound, Help and New sheet can't be reached.**

- Input: open the page on a touch screen with a window of 800 by 280, which is about what a browser's
  bars leave of a phone of 360 by 800. Or use 844 by 290, and choose Wring.
- Right answer: every button shows, or can be scrolled to. A phone has no keys, so these buttons are
  its only way to turn the sound off, read the help or ask for a sheet.
- What it did: the four buttons begin 277 px down, or 294 px with Wring chosen, so at most a sliver
  of 3 px shows. The page doesn't scroll. At 568 by 260 the tools are cut off too. 667 by 331 and
  667 by 375 are fine.

**3. After the browser's graphics restart, the pockets are invisible until a reload.**

- Input: open `/?sheet=1` with an accelerated canvas, and end the browser's GPU process, as a driver
  reset does. I started Chromium with `--enable-gpu --use-angle=swiftshader
  --enable-unsafe-swiftshader --ignore-gpu-blocklist --enable-gpu-rasterization`, and sent DevTools'
  `Browser.crashGpuProcess`. The canvas got `contextlost`, and then `contextrestored`.
- Right answer: the sheet is drawn again, since the browser has given the canvas back.
- What it did: the table was bare. After the next input the film and the tool were drawn, but no
  pockets, although they could still be popped and counted. N didn't bring them back, and nor did
  going round the rolls. Fine was blank too. Jumbo, which hadn't been opened yet, was drawn.

### For the owner to decide

- **Should reloading an idle tab throw away another tab's sheet?** README.md says that it does. Open
  `/?sheet=1` in two tabs. In the second, press N, prick 30 pockets and close it. Reload the first,
  which was never touched. Sheet 2's 30 pops are gone for good, with no warning. The page always puts
  its number in the address, so an old bookmark does the same.
- **Should one pop in a stale tab undo the other tab's pops on the same sheet?** That's the rule that
  the last tab wins. With sheet 1 in two tabs, prick 30 in the second, then one of the same 30 in the
  first, and reload. It's 159, 0, 1, with a total of 31.
- **Should the needle aim at a rope as it's drawn?** For the moment that a rope takes to unwind, it
  aims as if the sheet lay flat. On sheet 1, hold a loose wring, press 4, and at once click the bare
  table where the first row's ninth pocket would lie. That pocket pops, although README.md says that
  nothing happens off the sheet.

## 2027-01-09, a second look, of 7c9af65

The code is the same as above, so I looked where that review didn't, again in Chromium 156. I tried
clicks that are called off, taps behind the help, tooltips and toasts, a pen, broad fingers at the
sheet's edge, two fingers on the pin and the rope, other keyboard layouts, high contrast, large text,
a slowed processor, a prerendered page and sheet 999999. I measured the sound's output, but didn't
listen to it, or try a real phone or another browser.

These held:

- A wring ends in the same save with frames of 8, 20 and 50 ms, on each roll.
- On sheets 1 to 300 of each roll, every save that was taken during a wring or after a lane of the
  pin gave back the same pockets. That was a scratch test, and not the page.
- Over 49 wrung sheets and 8,621 pops, the page's heap leveled off under 4 MB.
- Each prick made one sound, and none with the sound off.

Counts are whole, joined and popped. Each case starts with nothing saved.

### Bugs, worst first

**1. After a click on New sheet is called off, Space throws the sheet away.**

- Input: in a window of 1280 by 800, open `/?sheet=1`, press 4 and prick all 16 of the second row.
  Press the mouse on New sheet, think better of it, slide 50 px down, which is out of the window, and
  let go. Sheet 1 is still there. Move the mouse over a whole pocket, and press Space.
- Right answer: that pocket is pricked, for 143, 0, 17, as it is if the mouse is let go inside the
  window. README.md says that Space presses, and gives it only to a button that was reached by Tab.
- What it did: Space brought sheet 2, at 160, 0, 0, and sheet 1's 16 pops were gone from the save.
  The button had shown no focus ring. Sliding out by the window's right edge does the same.

**2. A page that the browser only prerenders, and never shows, erases the kept sheet.**

- Input: open `/?sheet=1`, press N, press 4, prick 16 pockets of sheet 2 and close the tab. Have
  Chromium prerender `/?sheet=1`, and never go to it. I opened a scratch page of the same origin, with
  `<script type="speculationrules">{"prerender":[{"urls":["/?sheet=1"]}]}</script>`, and closed it
  after five seconds. DevTools mustn't be attached to that page. Then open `/`.
- Right answer: sheet 2, at 144, 0, 16, as it is without the script. README.md says that a sheet
  outlasts a closed tab, and the player opened no other address.
- What it did: sheet 1, at 160, 0, 0. Sheet 2 was gone, with no warning.
- Not seen: a player would meet this through Chrome's address bar, which can prerender an address
  from the history as it's being typed. I couldn't drive the address bar here.

### For the owner to decide

- **Should a second finger take over the pin?** On sheet 1 at 1024 by 768, hold the pin on the third
  row's first pocket, and rest another finger on the eighth row's last. Lift the first. The pin rolls
  across the sheet to the finger that never moved, and the popped count goes from 7 to 84.
- **Should a wring's sound be kept from clipping?** The tightest wring on sheet 1 peaked at about 2.0
  times full scale on Jumbo, 1.7 on Regular and 1.2 on Fine. Single pricks stayed under 0.9. Nobody
  has listened yet, so it may not be heard.
- **Should the gauge work in high contrast, and with large text?** With forced colors, light or dark,
  both of its bars are invisible, and only the percentages are left. At 375 by 667 with a default
  font of 24 px, the bars are gone, the Lamp button covers the percentages, and the row of tools runs
  off both edges.
