# Reviews

## 2027-01-09, of bec901c

I drove the built site in Chromium 156, by mouse, keys and emulated touch. I tried double and
chorded clicks, letting go off the stage, the help and the focus, odd links, damaged and blocked
storage, two tabs, Back and Forward, 30 window sizes, the tightest wring on Fine and a graphics
reset. In about 1,000 random steps, with changes of roll and 26 reloads, the counts always added up,
nothing mended, and the saves and the total matched the page. I didn't listen to the sound, or try a
real phone or another browser.

Counts are whole, joined and popped. Each case starts with nothing saved.

### Bugs, worst first

**1. Back brings up an old copy of the sheet, and the next pop erases the saved one.**

- Input: in one tab, open `/?sheet=1`, press 4 and prick the first pocket. Go to `/` in that tab,
  which shows the same sheet. Press 4 and prick all 16 of the second row, for 143, 0, 17. Press the
  browser's Back, click the first pocket of the second row, and reload. Chromium's back/forward cache
  has to be on, as it is by default.
- Right answer: 143, 0, 17 throughout, with a total of 17. README.md says that an address gives the
  kept sheet as you left it, that a flat pocket stays flat and that none pops twice. It lets off
  only a second tab.
- What it did: after Back it showed 159, 0, 1, with the second row whole again. The click popped that
  pocket a second time, and the total went to 18. After the reload it was 158, 0, 2, so 15 pops were
  gone from the save, with no warning.

**2. On a short phone that's on its side, Lamp, Sound, Help and New sheet can't be reached.**

- Input: open the page on a touch screen with a window of 800 by 280, which is about what a browser's
  bars leave of a phone of 360 by 800. Or use 844 by 290, and choose Wring.
- Right answer: every button shows, or can be scrolled to. A phone has no keys, so these buttons are
  its only way to turn the sound off, read the help or ask for a sheet.
- What it did: the four buttons begin 277 px down, or 294 px with Wring chosen, so at most a sliver
  of 3 px shows. The page doesn't scroll. At 568 by 260 the tools are cut off too. 667 by 331 and
  667 by 375 are fine.

**3. After the browser's graphics restart, the pockets are invisible until a reload.**

- Input: open `/?sheet=1` with an accelerated canvas, and end the browser's GPU process, as a driver
  reset does. I started Chromium with `--enable-gpu --use-angle=swiftshader
  --enable-unsafe-swiftshader --ignore-gpu-blocklist --enable-gpu-rasterization`, and sent DevTools'
  `Browser.crashGpuProcess`. The canvas got `contextlost`, and then `contextrestored`.
- Right answer: the sheet is drawn again, since the browser has given the canvas back.
- What it did: the table was bare. After the next input the film and the tool were drawn, but no
  pockets, although they could still be popped and counted. N didn't bring them back, and nor did
  going round the rolls. Fine was blank too. Jumbo, which hadn't been opened yet, was drawn.

### For the owner to decide

- **Should reloading an idle tab throw away another tab's sheet?** README.md says that it does. Open
  `/?sheet=1` in two tabs. In the second, press N, prick 30 pockets and close it. Reload the first,
  which was never touched. Sheet 2's 30 pops are gone for good, with no warning. The page always puts
  its number in the address, so an old bookmark does the same.
- **Should one pop in a stale tab undo the other tab's pops on the same sheet?** That's the rule that
  the last tab wins. With sheet 1 in two tabs, prick 30 in the second, then one of the same 30 in the
  first, and reload. It's 159, 0, 1, with a total of 31.
- **Should the needle aim at a rope as it's drawn?** For the moment that a rope takes to unwind, it
  aims as if the sheet lay flat. On sheet 1, hold a loose wring, press 4, and at once click the bare
  table where the first row's ninth pocket would lie. That pocket pops, although README.md says that
  nothing happens off the sheet.
