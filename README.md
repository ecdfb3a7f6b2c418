# Holes in the Harvester Belt

This is a logic puzzle that you play in a web page. Potatoes of known sizes ride across a square bed
of holes, and each drops through the first hole that fits it. You work out the size of every hole
from what landed in the bins below, and then run the belt to see if you were right.

## Starting it

You need Stet and Node 22.15 or later. Run this in the project's folder, and then open
http://127.0.0.1:8080.

    stet run --watch

Stet's pages are experimental, and this one has only been tried in Chromium.

## Playing a bed

Potatoes ride along each row from the left, and down each column from the top. Each drops through
the first hole that's at least its own size, or rolls off the end into a crate. A hole's bin catches
from both its row and its column. Some bins have a label that says how many potatoes they caught
(×2), or their sizes added up (Σ7). No size of hole repeats in a row or column, and you never have
to guess.

The first bed is at http://127.0.0.1:8080/?bed=seedlings-1. Its holes have sizes from 1 to 3.

                     A        B        C
    Potatoes        1, 3     1, 3     2, 3
    Row 1   1, 2     Σ7       Σ1       .
    Row 2   2, 3     .        Σ8       Σ2
    Row 3   1, 2     Σ3       .        ×1

1. Hole A1 is picked to begin with. The four potatoes of row 1 and column A add up to 7, so they all
   dropped through it, even the 3. Press `3`, and its label gets a tick.
2. That leaves only column B's potatoes for B1, which caught the 1 but not the 3. Click B1, and press
   `M` and then `2` to note that it's at most 2.
3. Click Hint. The page explains a step that ends "So A2 is size 1." Click Mark it.
4. Click each of the other holes and type its size, so that the rows read 321, 132 and 213.
5. Click Run the belt. The potatoes ride through, and the page says "Graded!" and offers Next bed.

## What is proved

`stet prove` proves these things for every input. The proofs are of the rules behind the page, and
say nothing of code that crashes or never ends. Those of when the page grades a bed, saves, or uses
and copies a link rest on Stet's experimental model of pages.

- **Potatoes.** Each drops through the first hole in its lane that fits, and rolls off only if none
  does. It ends up in exactly one bin, and a bin holds just the potatoes that fall into it. In a run,
  each rides exactly once and ends in that bin.
- **Answers.** A bed is accepted exactly when its sizes are in range, no size repeats in a row or
  column, and every label is true of it. No puzzle has a second answer, even for its hidden holes.
  That its one answer keeps the rules is checked each time the puzzle is made.
- **Marks.** A press changes its hole just as the list in [Marks](#marks) says, and changes no other.
  If you give an unnumbered hole a number that its limits allow, and press it again, every hole is
  exactly as it was. Holes count as repeats just when they share a number in a row or column.
- **Hints.** A hint points out a mistake exactly when a mark on show is wrong, and names a hole that
  has one. Any other hint narrows one hole's limits, and never rules out its true size. Mark it and
  Rub it out change that hole just as [Hints](#hints) says, and change no other.
- **A hint's reasons** are true, and rule out just the sizes that the hint takes away. If it says
  that a size would repeat, the row or column has that size. If it says that a lane needs a size, it
  does, and has no other place for it. If it lists what a bin would catch, the list has every amount
  that could happen, and never the one on the label.
- **Following the potatoes.** Whatever is called sure is so for every way of sizing the holes within
  the marks, and whatever is left open really could go either way. That covers each potato's word,
  where a tried potato ends, and whether a label is met or broken. A bin can hold its least and its
  most, and nothing beyond them. Marks that are all right never break a label.
- **Picking.** An arrow leads only to a hole or a labelled crate. Picking, trying a lane and Check
  labels save no mark or grade.
- **Grades.** Marks earn a grade exactly when every hole is numbered as in the bed's answer. Grading
  one bed changes no other's grade, and marking or visiting a bed changes none. The page asks for a
  grade only for the open bed and the marks on show.
- **Saving.** Saving one bed's marks leaves every other bed's alone, visiting or grading a bed
  changes no marks, and no two beds share an address. Merging a change into a bed's marks takes just
  the holes that it changed.
- **Undo.** A save that replaces a bed's marks remembers exactly those that were saved. Any other
  change to that bed forgets them, and nothing else does. Neither Undo nor Redo changes a hole that
  another tab has marked since, and replaced marks come back only if the bed is as the tab shows it.
- **Links.** Any marks, on any bed, read back exactly from a link's digits. Digits that are cut
  short, or are for a bed with more or fewer holes, give no marks. A link is at most 150 characters
  longer than its bed's address. Its marks go on the bed only if the bed is blank, has those marks
  already, or you've said yes. Copy link saves no marks, and says "Link copied" only after copying
  has reported success.

## What is only tested

Everything else is only tested. `stet test` runs the tests, and those of the page need Chromium.

- **The page's use of the proved rules.** Tests check that each key and button uses the right rule
  on the right hole and marks, and that the page shows and says what the rule gave. That includes
  where each arrow leads, which marks get graded after a right run, which moves count as replacing,
  whether a bed is blank, and getting a link's digits into the address and onto the bed.
- **What's on show.** After every event of every page test, the marks on show are the saved ones, and
  any run, try or hint belongs to the open bed and those marks. No try shows during a run, no limit
  waits on a crate, and a graded bed with its answer on it never asks to be run.
- **The 500 beds.** On each, the setter's search ends, and hints alone finish the bed, as they also do
  from generated marks. Each sentence of each hint is read back from its words and checked without
  the solver. A test pins a hash of every bed, since a change to the setter or the solver could
  alter the beds under people's saves and links.
- **Saves and links.** Marks and grades come back as they were saved, and earlier releases' saves and
  links still open. A link gives only marks that some presses could make. A save keeps another tab's
  marks, even if this tab hasn't heard of them, and Undo is tried in random sessions of two tabs.
- **Kept limits** change no hint, no label's check, and nothing that's drawn or read out.
- **Keys.** Tests cover the focus, whatever ends a wait or a try, and each letter of nine layouts.
- **The layout.** Nothing runs out of a window from 280 pixels wide, and no key moves with the longest
  words. With a mouse, each level's bed and marking keys fit 360 by 740. The touch rules are tried on
  ten emulated screens, and on no real phone.
- **The picture and sound.** Potatoes and tallies keep to their timetable, tried potatoes settle clear
  of each other, the marks and the tags, and the screen comes back after a graphics reset. Tests read
  the canvas's text, sample its pixels and hear each note's pitch, but recognize no shapes.

## The rules

These go with the rules in the two lists above.

### Beds

- There are five levels of 100 beds, from 3×3 to 6×6. A bed's address, such as `?bed=wonky-12`, gives
  everyone the same puzzle. Each row and column, or *lane*, has its own load of potatoes.
- Hole sizes go from 1 to the bed's width. Wonky beds have one size more, so each lane leaves one
  out, and what rolls into a crate becomes a clue.
- The setter draws a bed, reloads the row or column of any hole that its solver can't deduce until
  none is left, and then takes off spare labels. The solver keeps the same notes as the player, uses
  one label at a time, and never guesses.

### Marks

- You give the picked hole a number, or a limit that it's at least or at most some size. Pressing a
  mark that the hole shows rubs it out, and Erase leaves the hole with none.
- A hole never gains a limit that wasn't pressed. A new limit keeps the opposite one, unless they
  contradict. "At least 1" and "at most the widest size" note nothing, and only take away what they
  replace.
- Limits that meet number the hole, but are still two notes. Changing or rubbing out one leaves the
  other, and pressing their number rubs out both.
- A number that's given outright keeps beneath it each limit that it doesn't contradict. Pressing
  the number again brings those back, and pressing a limit takes the number off and makes that limit.

Kept limits are saved, but aren't shown and count for nothing until the number comes off. Start over
clears them with all the other marks.

### Keys

- The arrows move, and a digit numbers the hole. L or M before a digit notes at least or at most. H
  is a hint, T and C try a row or a column, R runs the belt, and Ctrl+Z undoes.
- Those letters work with or without Shift. A key that types a letter outside the Latin alphabet, or
  a vowel or tone sign as in Hindi or Thai, counts as the letter in its place on a US keyboard. Any
  other key goes by what it types, even an accented one such as è.
- L and M wait for their digit however long it takes, and the keypad shows and says which is waiting.
  The other letter switches the limit. The wait isn't saved, and isn't a step of Undo.
- The wait ends with nothing noted on Escape, an arrow, picking any hole or crate, any other change
  of marks, a hint, a run, a try, a dialog or another bed. It outlasts Check labels and any key that
  does nothing, such as a digit that's no size on the bed, or Backspace on a blank hole.

### Hints

- A hint points out a mistake, or else explains a next step. Once the belt is ready to run, there's
  no hint until a run has come out wrong.
- Mark it gives the hole exactly what the hint concluded, and gives a number outright, over the
  hole's limits. Rub it out takes off just a number that was given outright, which brings back its
  kept limits. If there's no such number, it takes off all the hole's limits.
- A hint may list an amount that couldn't happen, as in "it would catch 0 or 2" where only 0 is
  possible. The hint is true all the same.

### Runs

- The belt runs once every hole is numbered with no repeats. It runs over *your* holes, so a wrong
  answer shows which bins came out wrong. While a run is on show, the tags on the bed are the run's.
- A run that's left halfway grades nothing. The marks are kept, and the belt has to be run again.
- A graded bed that has its answer on it, and no run on show, says "Already graded", and offers Watch
  again and Next bed. Once all 100 beds of a level are graded, there's no Next bed.

### Following the potatoes

All of this goes by the marks on show. A hole may be any size that its own number or limits allow,
and "surely" means for all those sizes. Repeats and other labels play no part. Picking, trying a
lane and Check labels change no mark, are no step of Undo, and grade nothing.

- The keypad calls each potato of the picked hole's row and column the first of these that applies:
  *gone* if an earlier hole is surely big enough, *too big* if this one is surely too small, *may
  arrive* if an earlier one might be big enough, *lands* if this one surely is, and else *arrives*.
- A label is *met* (✓) if its bin surely holds that amount, *broken* (✗) if it surely doesn't, and
  otherwise open. The keypad gives the least and the most that the picked label's bin could hold,
  and says so if the label's amount lies between them and still can't happen. A broken label stops
  no mark, hint or run.
- Turning off Check labels hides met, broken, least and most, but not a run's tags. It's on at first,
  and is kept in the browser for every bed and tab.
- A crate with a label is picked by a click, or by arrowing on from its lane's last hole. The
  opposite arrow goes back, and the others do nothing. It counts as a hole that any potato fits, with
  one lane. It can't be marked, and L and M don't wait there.
- Try row and Try column send the picked lane's potatoes along it, in under three seconds, or at once
  with reduced motion. Each rolls over the holes that are surely too small. Then it drops through one
  that's surely big enough, stops on one that could go either way, or rolls into the crate. It lies
  beside its hole's marks, in a dark ring if it dropped, or with a "?" if it stopped.
- A try stays on show, and in words, until Escape, a change of marks, a new hint, a run, another try
  or another bed. One Escape ends both a try and a wait, unless it closes a dialog.
- A lane can be tried with any marks, but not while a run is on show. A try leaves a hint on show,
  makes no sound, and isn't saved.

### Saving and Undo

- Marks and grades are kept in the browser's local storage, which can lose its last minute if the
  browser is killed, or one change if two tabs save within a few milliseconds. A save that can't be
  read is set aside without a word, and the player starts afresh.
- Steps of Undo last until the bed is left or reloaded, or until another tab changes it.
- Start over, which doesn't ask first, and "Use the link's" both *replace* a bed's marks, and so does
  redoing either. Each bed remembers its own replaced marks. Undo brings them back even after
  another bed or a reload, and in any tab.
- A bed forgets its replaced marks when its marks next change, even by a link or by a mark that's
  then undone. After that, only the same tab's steps of Undo lead back to them. A tab that's still
  running an earlier release forgets every bed's replaced marks when it saves.

### Links

- Copy link copies a link to the open bed with its marks as they are now, and says so. If the browser
  refuses, the link is shown instead, until the marks or the bed change. Copying works at any time,
  and leaves a hint, a try, a run and a wait as they were.
- A link is the bed's address, then `&marks=` and three digits for each hole, which is at most 115
  characters more. It has each hole's number, limits and kept limits, and whether it's numbered
  outright, even if they're wrong or repeat. It has nothing else, so replaced marks stay behind and a
  finished bed arrives ungraded. A blank bed gives just its address, which leaves the opener's marks
  alone.
- Opening a link saves its marks on that bed, as one step of Undo. The address then turns into the
  plain one, so a reload or Back never puts the link's marks over later work.
- If the bed already has other marks in that browser, the page asks first. Keep mine, Escape and
  leaving the page all leave them as they were. A yes replaces them all, and keeps the bed's grade.
- If a link's marks are cut short, or make no sense for its bed, none is used. The bed opens as its
  plain address would, with a warning that follows the player to other beds until it's dismissed. A
  link that's cut before the end of the word `marks` opens its bed without a warning.
- A link has no check digit. If it's edited into other marks that its bed could have, those open.

### On a touch screen

- After a tap on Hint, a Try button or the run's button, the page scrolls as little as it takes to
  show the whole bed together with the words for it, and their buttons. It leaves room for one
  notice, such as "Link copied". More notices can cover the words.
- Upright, the bed stays at the top of the screen, and the cards scroll beneath it. At 360 by 740,
  the bed and all of its marking keys fit together only after a short scroll.
- An upright screen that's under 1.6 times as high as it's wide, and under 832 pixels high, has no
  room to keep the bed in view. There a tap shows a hint's words, or the bed for a try or a run.
- Sideways, the bed fits the screen's height, with the hint, the verdict and a try's words beside it.
  The keypad is below them, since its keys would have to be narrower to go beside the bed. On a
  screen that's over 880 pixels wide, the bed stays in view beside the cards.

## The code

| In site/src | What it holds |
|-|-|
| rules/ | These are the rules and their claims, with no vars or views. They include marks (sheet.stet), what the marks settle (outlook.stet), Undo and replaced marks (version.stet), and the digits that links and saves share (notation.stet). |
| picture/ | This lays out, times and paints each frame. Shared colors are in palette.stet, and all text goes through a port in brush.stet, where tests read it. |
| game.stet | This is the state of play, such as the picked hole, the hint and the stage. |
| work.stet | This has the open bed's marks and their steps of Undo, and keeps them in step with the save. |
| progress.stet, entry.stet | The first has what's saved and its rules, and the second how one bed's marks are written there. |
| address.stet, sharing.stet | The first opens an address or a link, and the second copies one. |
| playback.stet, scrolling.stet | The first plays a run or a try, and the second scrolls the bed and its words into view. |
| words.stet | This has the sentences for hints, labels, tries and screen readers. |
| The rest | These are the views, starting from app.stet, and the keys and the sound. |

A file's tests are beside it. Page tests that span several files are named for their subject: marking,
undo, saving, tabs, widths and phone. They share the helpers in player.tests and pixels.tests.

`stet test --scripts` also runs the scripts in test/, which reset the browser's graphics and type on
other keyboard layouts. `stet release` writes the site to site/dist.

The page uses Stet's look, icons, dialog, toasts, tooltips, shortcuts and undo. It leaves out tabs,
because the levels are links that each have an address, and list_keys, which moves along one axis
where the bed has two. Check labels is the browser's own switch. A link that couldn't be copied is
in a plain field and not a dialog, which would end a wait for a digit.
