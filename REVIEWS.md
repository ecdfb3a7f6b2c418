# Reviews

## 2027-01-09, at e3e4f8c

One small bug was found. It loses no data. No wrong answer was found.

### Bug: the bed vanishes when the browser resets its graphics

- **Input.** Open `?bed=prize-7` in Chromium with canvases drawn by its GPU process, and have that
  process restart, as it can after a driver reset or while a phone has the browser in the
  background. To see it headless, start Chromium with `--enable-gpu --use-angle=swiftshader
  --enable-unsafe-swiftshader --ignore-gpu-blocklist --enable-gpu-rasterization`, and send the
  DevTools command `Browser.crashGpuProcess`. It happens with the tab in front, or behind another.
- **Right answer.** The bed is on show again once the browser has recovered, since it's the puzzle.
- **What it did.** The browser recovered, but the whole bed was gone: no holes, potatoes, labels or
  marks, and no word of why. It was still gone 30 seconds after coming back to the tab. Picking
  another hole, unseen, brought it back with its marks.

### For the owner to decide

Each of these was seen. README.md names the first five.

- **Work that's replaced can be lost by one more click.** Press Start over, which doesn't ask, then
  another level, then Back, and the marks are gone for good. So are your own after "Use the link's"
  and a reload. That question doesn't show what either set of marks is.
- **A save that can't be read loses every mark and grade, without a word.** With its last character
  cut off, the page opened blank and saved over it at once. The old text is kept under
  `harvester-belt.unread`, where no player would find it.
- **A killed browser lost a mark** that was made a second earlier, and kept one from 16 seconds
  earlier. Two tabs that saved within 1 ms lost one change, even on different beds. At 4 ms both
  were kept.
- **A damaged link can open without a warning.** A link for earlies-3 that's changed to earlies-4
  puts its marks on that bed. One that's cut before the end of the word `marks`, as in
  `?bed=earlies-3&mark`, opens as a plain address, and doesn't say that its marks were lost.
- **A hint can list an amount that can't happen.** The first on seedlings-34 says "If C1 were 1 or
  3, the total would be 0, 5 or 7", but no bed without repeats gives 7. Its conclusion is right.
- **On a 360 by 740 touch screen, the At most keys start off screen.** They're from 733 to 777 pixels
  down, and from 740 to 784 on the first bed, so each new bed needs a scroll before everything fits.
  The test of that size has no touch screen, and its keys are 32 pixels high and not 44. To see it,
  add `tab.add_touch_screen()`.
- **"That link's marks couldn't be read" follows you to other beds** until it's dismissed, and on that
  phone it covers the At least keys and half of the Size keys.

### What was tried

All of it was on the built page in Chromium, with no other browser and no screen reader.

- All 500 beds were read off the page and solved by a separate search. Each has exactly one answer,
  no two are the same puzzle, and the slowest took 0.2 seconds to open.
- 4,000 random steps on eight beds, of every level, were compared with a separate model that tries
  every size. They covered marks, kept limits, waits, hints, tries, Undo, reloads and links opened
  elsewhere. The marks, each potato's word and each label's standing always agreed.
- Links: cut short, with punctuation or another parameter after them, for another bed, two open at
  once, and with keys, Back and Forward while the page asks. Copying on plain http, and refused.
- Storage that's full or blocked, a page that Back brings out of the browser's cache, and a reload
  during a run.
- Double clicks and taps on buttons that scroll the page or close a dialog, a held Enter, Caps Lock,
  keys under a dialog, and widths from 280 to 1920 pixels.

## 2027-01-09, again, at abfff76

This looked where the review above didn't. It found one small bug, of layout, and no wrong answer or
lost data. The code hasn't changed since that review, so its bug is still open.

### Bug: on a phone held sideways, Try row scrolls to where the try can't be seen

- **Input.** Open `?bed=prize-7` on a 740 by 360 touch screen. With A1 picked, as it is at first,
  scroll down to Try row and tap it.
- **Right answer.** Row 1 comes into view, and its potatoes ride along it. That's what the button is
  for, and README.md says that where they ended "stays on show, and in words".
- **What it did.** The page scrolled itself to the bottom of the bed, and showed rows 2 to 6, where
  nothing moved. Row 1 was from 78 to 14 pixels above the screen for the whole try, and the words
  were 388 pixels below it. Both are right once you scroll to them. At 844 by 340 it's the same, and
  on earlies-3 and seedlings-2 only the lower edge of row 1 shows.

### For the owner to decide

Each of these was seen.

- **On an upright phone, the bed and what's said about it are far apart.** At 360 by 740 and 390 by
  844, with Mark it on screen, the hole that prize-7's first hint is about is off the top. At 360 by
  740, a run leaves "Graded!" or "Not quite" 60 pixels below the screen, with its buttons.
- **L does nothing on a Russian keyboard layout, or with Shift held, so the digit numbers the hole.**
  On earlies-3, L and 2 then give size 2, and not at least 2. H does nothing either. Ctrl+Z works on
  that layout.
- **The end of a level isn't marked, and leads nowhere.** The hundredth grade says just "Graded!",
  with no Next bed. "Already graded" then has none either, though README.md says that it offers one.
- **The 100 Seedlings beds have only 11 answers between them,** of the 12 that a 3×3 bed can have.
  Sixteen beds share 312 231 123. Earlies has 88, and each other level has 100.

### What was tried

All of it was on the released page in Chromium, with emulated screens and keyboards.

- Runs. Each of the 500 beds was finished by Hint and Mark it, which took 12,967 hints, then run with
  a wrong answer and with the right one, with reduced motion, and left by Next bed. Each hole's and
  labelled crate's catch, the count of wrong labels and the saved grade agreed with a separate
  model. No run's words moved the keys at 360 by 740.
- Runs at full length, with the tab behind another, under the guide, ended by Undo, and on a
  processor slowed six times. The browser's own audio got a note for each potato, and none if muted.
- Saves made by builds of three earlier releases opened with the same marks and grades. With a tab of
  each still in use, the new tab's kept limits survived.
- A frozen tab that woke to another's marks, marks made in one tab while another asked about a link,
  and Undo after "Use the link's".
- The site in a subfolder, and at `index.html`, with its copied links.
- Playing by Tab and Enter, the number pad, AZERTY's shifted digits, forced colors, dark mode, large
  text, zoom from 67% to 200%, and tablets.
- Double clicks on buttons that change under the pointer, such as Skip to the end, and quick taps on
  neighboring keys and holes. Opening the guide 60 times left no animation running.
