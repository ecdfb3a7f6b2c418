# Holes in the Harvester Belt

A logic puzzle on a potato grader. Potatoes of known sizes ride along each row of a square bed of
holes, and down each column. Each drops through the first hole that's at least its own size, or
rolls off the end into a crate. Some bins are labelled with how many they caught (×2), or with
their sizes added up (Σ7). Work out the size of every hole, then run the belt and watch.

It's written in Stet, whose pages are experimental. It has only been tried in Chromium.

    stet run --watch    # serves it at http://127.0.0.1:8080 (needs Node 22.15 or later)
    stet prove          # proves the claims
    stet test           # runs the tests, of which the page's need Chromium
    stet test --scripts # also runs those in test/, which drive Chromium themselves
    stet release        # writes the site to site/dist

## Playing

- Pick a hole, and give it a size or note that it's at least or at most some size. Limits that meet
  number the hole. Pressing a mark again rubs it out.
- Limits that meet are still two notes. Changing or rubbing out one leaves the other, and pressing
  their number rubs out both.
- A number that's given outright, by you or by Mark it, keeps beneath it each limit that it doesn't
  contradict. Kept limits are saved, but aren't shown and count for nothing until the number comes
  off. Pressing the number again or a hint's Rub it out brings them back. Pressing a limit takes off
  the number, makes that limit, and keeps the opposite one unless they contradict. Erase and Start
  over clear them.
- Undo brings back the marks that Start over or "Use the link's" replaced, even after another bed or
  a reload, and in any tab, until that bed's marks next change. Redoing either counts as doing it
  again. Each bed remembers its own, and they go in no link. Other steps of Undo last for the visit.
- Another tab's change to the open bed ends this tab's steps of Undo. Neither Undo nor Redo rubs out
  a mark that another tab has made since.
- On a keyboard, the arrows move and a digit numbers the hole. L or M before a digit notes at least
  or at most. H is a hint, T and C try a lane, R runs the belt, and Ctrl+Z undoes.
- Those letters work with or without Shift. A key that types a letter outside the Latin alphabet,
  or a vowel or tone sign as in Hindi or Thai, counts as the letter in its place on a US keyboard.
  Any other key goes by what it types, even an accented one such as è.
- L and M wait for their digit however long it takes, and the keypad shows and says which is
  waiting. The other letter switches the limit. The wait ends with nothing noted on Escape, an
  arrow, picking any hole or crate, any other change of marks, a hint, a run, a try, a dialog or
  another bed. A key that does nothing leaves it waiting, such as a digit that's no size on the bed,
  or Backspace on a blank hole. It isn't saved, and isn't a step of Undo.
- A hint points out a wrong mark if there is one. Otherwise it explains a next step. Once the belt
  is ready to run, there's no hint until a run has come out wrong.
- The belt runs once every hole is numbered with no repeats. It runs over *your* holes, so a wrong
  answer shows which bins came out wrong.
- A graded bed that has its answer on it, and no run on show, says "Already graded", and offers
  Watch again and Next bed. Once all 100 beds of a level are graded, there's no Next bed.
- There are five levels of 100 beds, from 3×3 to 6×6. A bed's address, such as `?bed=wonky-12`,
  gives everyone the same puzzle. Marks and graded beds are kept in the browser.

## On a touch screen

- After a tap on Hint, a Try button or the run's button, the page scrolls as little as it takes to
  show the whole bed together with the words for it, and their buttons.
- Upright, the bed stays at the top of the screen, and the cards scroll beneath it.
- Sideways, the bed fits the screen's height, with the hint, the verdict and a try's words beside it.
  The keypad is below them, since its keys would have to be narrower to go beside the bed. On a
  screen that's over 880 pixels wide, the bed stays in view beside the cards.

## Following the potatoes

All of this goes by the marks on show. A hole may be any size that its own number or limits allow,
and "surely" means for all those sizes. Repeats, other labels and kept limits play no part. Picking,
trying a lane and the switch change no mark, are no step of Undo, and grade nothing.

- The keypad calls each potato of the picked hole's row and column the first of these that applies:
  *gone* if an earlier hole is surely big enough, *too big* if this one is surely too small, *may
  arrive* if an earlier one might be big enough, *lands* if this one surely is, and else *arrives*.
- A label is *met* (✓) if its bin surely holds that amount, *broken* (✗) if it surely doesn't, and
  otherwise open. The keypad gives the least and the most that the picked label's bin could hold,
  and says so if the label's amount lies between them and still can't happen. A broken label stops
  no mark, hint or run. While a run is on show, the tags on the bed are the run's.
- Check labels hides met, broken, least and most, but not a run's tags. It's on at first, is kept
  in the browser for every bed and tab, and leaves a wait for a digit waiting.
- A crate with a label is picked by a click, or by arrowing on from its lane's last hole. The
  opposite arrow goes back, and the others do nothing. It counts as a hole that any potato fits, with
  one lane. It can't be marked, and L and M don't wait there.
- Try row (T) and Try column (C) send the picked lane's potatoes along it, in under three seconds, or
  at once with reduced motion. Each rolls over the holes that are surely too small. It drops through
  one that's surely big enough, stops on one that could go either way, or rolls into the crate.
- Where they ended stays on show, and in words, until Escape, a change of marks, a new hint, a run,
  another try or another bed. One Escape ends both a try and a wait, unless it closes a dialog. They
  lie round their hole's marks, in a dark ring if they dropped, or with a "?" if they stopped.
- A lane can be tried with any marks, but not while a run is on show. Trying ends a wait for a
  digit, and leaves a hint on show. It makes no sound, and isn't saved.

## Sending a bed with its marks

- Copy link copies a link to the open bed with its marks as they are now, and says so. If the
  browser refuses, the link is shown instead, until the marks or the bed change. Copying works at
  any time, and leaves a hint, a try, a run and a wait for a digit as they were.
- The link has each hole's number, limits and kept limits, and whether it's numbered outright. Wrong
  marks and repeats go too. Nothing else does, so a finished bed arrives ungraded.
- It's the bed's address, then `&marks=` and three digits for each hole, which is at most 115
  characters more. A blank bed gives just its address, which leaves the opener's own marks alone.
- Opening it saves its marks on that bed, as one step of Undo. The address then turns into the plain
  one, so a reload or Back never puts the link's marks over later work.
- If the bed already has other marks in that browser, the page asks first. Keep mine, Escape and
  leaving the page all leave them as they were. A yes replaces them all, and keeps the bed's grade.
- If a link's marks are cut short, or make no sense for its bed, none is used. The bed opens as its
  plain address would, and the page says that they couldn't be read. That warning follows the
  player to other beds until it's dismissed.

## Limits

- Marks are in the browser's local storage, which can lose its last minute if the browser is killed.
  A save that can't be read is set aside without a word, and the player starts afresh.
- Start over doesn't ask first. Once the bed's marks change again, even by a mark that's then undone
  or by a link, what it replaced can only be had by undoing back to it in that tab, before the bed is
  left or reloaded. The same goes for "Use the link's". A tab that's still running an earlier
  release forgets every bed's replaced marks when it saves.
- An upright screen that's under 1.6 times as high as it's wide, and under 832 pixels high, has no
  room to keep the bed in view. There a tap shows a hint's words, or the bed for a try or a run.
- On a phone, a tap's scroll leaves room for one notice, such as "Link copied". More can cover
  the words.
- A link has no check digit. If it's edited into other marks that its bed could have, those open.
  One that's cut before the end of the word `marks` opens its bed without a warning.
- On a 360 by 740 touch screen, the bed and all of its marking keys fit together only after a short
  scroll.
- A run that's left halfway grades nothing. The marks are kept, and the belt has to be run again.
- A hint's list may include an amount that couldn't happen, as in "it would catch 0 or 2" where only
  0 is possible. The hint is true all the same.

## Where the brief was silent

- A hole has one bin, which catches from both its row and its column. Each lane has its own load.
- Hole sizes go from 1 to the bed's width. Wonky beds have one size more, so each lane leaves one
  out, and what rolls into a crate becomes a clue.
- The setter draws a bed, then reloads the row or column of any hole that its solver can't deduce
  until none is left, and then takes off spare labels. The solver keeps the same notes as the
  player, uses one label at a time, and never guesses.

## The rules that it keeps

### Proved, for every input

The proofs are of the rules behind the page. It's only tested that each key and button uses the
right rule, on the right hole and marks, and that the page shows and says what the rule gave. A
proof says nothing of code that crashes or never ends.

- **Potatoes.** Each drops through the first hole in its lane that fits, and rolls off only if none
  does. It ends up in exactly one bin, and a bin holds just the potatoes that fall into it.
- **Answers.** A bed is accepted exactly when its sizes are in range, no size repeats in a row or
  column, and every label is true of it.
- **Puzzles.** No puzzle has a second answer, even for its hidden holes. That its one answer keeps
  the rules is checked each time the puzzle is made.
- **Marks.** Pressing a mark makes it, or rubs it out if the hole has it, and changes no other hole.
  A hole never gains a limit that wasn't pressed. Pressing one limit keeps the opposite one, unless
  they contradict each other. "At least 1" and "at most the widest size" note nothing, and only take
  away what they replace. Holes count as repeats just when they share a number in a row or column.
- **Trial numbers.** A number keeps just the limits that it doesn't contradict, and Erase leaves
  none. If you give an unnumbered hole a number that its limits allow, and press it again, every
  hole is exactly as it was.
- **Hints.** A hint points out a mistake exactly when a mark on show is wrong, and names a hole that
  has one. Any other hint narrows one hole's limits, and never rules out its true size. That there's
  always a next step is only tested.
- **Following a hint** changes no other hole. Mark it gives the hole exactly what the hint
  concluded, and a number keeps the hole's limits beneath it. Rub it out takes off just the number,
  if it was given outright, and otherwise all the hole's limits.
- **A hint's reasons** are true, and rule out just the sizes that the hint takes away. If it says
  that a size would repeat, the row or column has that size. If it says that a lane needs a size, it
  does, and has no other place for it. If it lists what a bin would catch, the list has every amount
  that could happen, perhaps some that couldn't, and never the one on the bin's label.
- **Following the potatoes.** Whatever is called sure is so for every way of sizing the holes within
  the marks, and whatever is left open really could go either way. That covers each potato's word,
  where a tried potato ends, and whether a label is met or broken. A bin can hold its least and its
  most, and nothing beyond them. Marks that are all right never break a label.
- **Picking.** An arrow leads only to a hole or a labelled crate. Picking, trying a lane and Check
  labels save no mark or grade. Where each arrow leads, and that these leave Undo alone, is only
  tested.
- **Runs.** Each potato rides exactly once, and ends in the bin that the rules give. When it sets
  off and lands is only tested.
- **Grades.** Marks earn a grade exactly when every hole is numbered as in the bed's answer. Grading
  one bed changes no other's grade, and marking or visiting a bed changes none. The page only asks
  for a grade for the open bed and the marks on show. That those are what then get graded, at the
  end of a right run, is only tested.
- **Saving.** Saving one bed's marks leaves every other bed's alone, visiting or grading a bed
  changes no marks, and no two beds share an address. Merging a change into a bed's marks takes just
  the holes that it changed. It's only tested that a save merges in that way, so that another tab's
  marks are kept, and that marks and grades are saved and come back as they were.
- **Replaced marks.** A save that replaces a bed's marks remembers exactly those that were saved,
  with their kept limits and how each hole was numbered. Any other change to that bed forgets them,
  and nothing else does. The check before Undo and Redo passes no step that would change a hole that
  another tab has marked since, and lets replaced marks come back only if the bed is as the tab shows
  it. That the page makes that check, says which saves replace, and puts what's remembered back on
  the bed is only tested.
- **Links.** Any marks, on any bed, read back exactly from a link's digits, with their kept limits
  and how each hole was numbered. Digits that are cut short, or are for a bed with more or fewer
  holes, give no marks. A link is at most 150 characters longer than its bed's address. Getting the
  digits into the address, and from there onto the bed, is only tested.
- **Opening a link** puts its marks on the bed only if the bed is blank, has those marks already, or
  you've said yes. Telling whether the bed is blank is only tested.
- **Copy link** saves no marks, and says "Link copied" only after copying has reported success. That
  it leaves a hint, a try, a run and a wait as they were is only tested.

The proofs of when the page grades a bed, saves, or uses and copies a link rest on Stet's model of
pages, which is experimental.

### Only tested

- The setter's search ends, and hints alone finish the bed. Both are tried on all 500 beds, and
  hints from generated marks too.
- A bed's address keeps its puzzle. A change to the setter or the solver can alter the beds under
  people's saved marks and links, so a test pins a hash of every bed's holes, loads and labels.
- Each sentence of each hint, from blank to finished on all 500 beds, is read back from its words
  and checked by trying the holes' sizes, without the solver.
- The potatoes and tallies follow the timetable, and a finished run's bins hold what the rules say.
- The marks on show are the saved ones, and the run, the try and the hint on show belong to the open
  bed and those marks. No try shows during a run, and no limit waits on a crate. A graded bed with its
  answer on it never asks to be run. That's checked after every event of every page test.
- What ends a try, and what doesn't. On all 500 beds, blank and with every hole a 1, each lane's
  potatoes settle in time, and clear of each other's figures, the marks and the tags.
- Check labels, across beds, reloads and tabs.
- Marks read back as they were saved, with their kept limits, and earlier releases' still open.
- What a link's digits mean is pinned, so that links that were sent go on working. On each level, a
  hole's 1,000 possible digits are read just when some presses give those marks. A browser that
  refuses to copy is a fake one.
- Kept limits change no hint, no label's check, and nothing that's drawn or read out.
- What a digit does after L or M, with drawn keys and pauses, and with each thing that ends the wait.
- Each letter key of nine keyboard layouts, in either case, with Shift, Ctrl, Alt or none.
- The keypad, the keys, the focus, double clicks, undo, and the layout from 280 pixels up. At 360 by
  740, each level's bed and marking keys fit one screen. No key moves with the longest words.
- The bed is on screen with a hint, a try or a verdict, on emulated touch screens of nine sizes,
  including 360 by 740, 390 by 844, 740 by 360 and 844 by 340. No real phone has been tried.
- Two tabs at once, including one that hasn't heard of the other's save. If both save within a few
  milliseconds, the browser may still lose one change.
- Undo of replaced marks, in drawn sessions of two tabs with marks, links, reloads and other beds.
- The picture. Every bed's scene has each clue in its place. The figures that the page writes on
  the canvas are read back, with where they go, for a bed of each level, during and after a run, and
  after a try. Pixels are sampled for hole sizes, highlights, the colors of tags, the edges of a
  crate's tag, and ink where each clue should be, but no test recognizes a figure by its shape.
- After Chromium's graphics process is killed, the whole screen comes back as it was, with a try, a
  hint, a finished run or the guide on show.
- The sound. Tests hear the pitch of each note that's played, but not what reaches the speaker.

## The code

| In site/src | |
|-|-|
| rules/ | The puzzle, the solver, the setter, hints and their arguments, what the marks settle (outlook.stet), and how a link writes them (link.stet), with their claims. There are no vars or views |
| picture/ | The layout, the timetables of a run and a try, and each frame's scene, and the code that paints them. All text goes through the port in brush.stet, where tests read it |
| game.stet, progress.stet | The state of play, and what's saved |
| words.stet | The sentences for hints, labels, tries and screen readers |
| The rest | The views, the keys, the sound and Copy link (sharing.stet) |

The scripts in test/ do what a page test can't: reset the browser's graphics, and type on other
keyboard layouts.

It uses Stet's look, icons, dialog, toasts, tooltips, shortcuts and undo. It leaves out tabs,
because the levels are links that each have an address, and list_keys, which moves along one axis
where the bed has two. Check labels is the browser's own switch. A link that couldn't be copied
is in a plain field and not a dialog, which would end a wait for a digit.
