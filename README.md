# Holes in the Harvester Belt

A logic puzzle on a potato grader. Potatoes of known sizes ride along each row of a square bed of
holes, and down each column. Each drops through the first hole that's at least its own size, or
rolls off the end into a crate. Some bins are labelled with how many they caught (×2), or with
their sizes added up (Σ7). Work out the size of every hole, then run the belt and watch.

It's written in Stet, whose pages are experimental. It has only been tried in Chromium.

    stet run --watch    # serves it at http://127.0.0.1:8080 (needs Node 22.15 or later)
    stet prove          # proves the claims
    stet test           # runs the tests, of which the page's need Chromium
    stet release        # writes the site to site/dist

## Playing

- Pick a hole, and give it a size or note that it's at least or at most some size. Limits that meet
  number the hole. Pressing a mark again rubs it out.
- A number is the same as two limits that meet, however it was marked, so the keypad lights all
  three. Pressing the number rubs out both limits, and pressing one limit leaves the other.
- On a keyboard, the arrows move and a digit numbers the hole. L or M before a digit notes at least
  or at most. H is a hint, R runs the belt, and Ctrl+Z undoes.
- A hint points out a wrong mark if there is one. Otherwise it explains a next step.
- The belt runs once every hole is numbered with no repeats. It runs over *your* holes, so a wrong
  answer shows which bins came out wrong.
- There are five levels of 100 beds, from 3×3 to 6×6. A bed's address, such as `?bed=wonky-12`,
  gives everyone the same puzzle. Marks and graded beds are kept in the browser.

## Where the brief was silent

- A hole has one bin, which catches from both its row and its column. Each lane has its own load.
- Hole sizes go from 1 to the bed's width. Wonky beds have one size more, so each lane leaves one
  out, and what rolls into a crate becomes a clue.
- The setter draws a bed, then reloads the row or column of any hole that its solver can't deduce
  until none is left, and then takes off spare labels. The solver keeps the same notes as the
  player, uses one label at a time, and never guesses.

## The rules that it keeps

These are proved, for every input:

- A potato drops through the first hole in its lane that fits, and rolls off only if none does.
- Every potato ends up in exactly one bin, and a bin holds just the potatoes that fall into it.
- A bed is accepted exactly when its sizes are in range, no size repeats in a row or column, and
  every label is true of it.
- No step of the solver can rule out an answer. So any puzzle that the setter gives out has no
  second answer, hidden holes included. That its one answer keeps the rules is checked on every call.
- A hint finds a mistake exactly when some mark is untrue of the answer, and the hole that it names
  has such a mark. Any other hint changes a hole's limits to ones that are true of the answer.
- Each ride in a run's timetable ends at the bin that the rules give.

These are only tested:

- The setter's search ends, and hints alone finish the bed. Both are tried on all 500 beds.
- A bed's address keeps its puzzle. A change to the setter or the solver can alter the beds under
  people's saved marks and links, and a test of their checksums is there to notice that.
- A run has one ride for each potato, and the potatoes and tallies follow the timetable.
- The wording of hints, the keypad, the keys, undo, saving, two tabs at once, and the phone layout.
- The picture. What it should show is read back as plain values, and the canvas is sampled for hole
  sizes, highlights and the colors of tags. The figures that are painted on it were checked by eye.

No test listens to the sound.

## The code

| In site/src | |
|-|-|
| rules/ | The puzzle, the solver, the setter and hints, with their claims. There are no vars or views |
| picture/ | The layout, a run's timetable and each frame's scene, and the code that paints them |
| game.stet, progress.stet | The state of play, and what's saved |
| words.stet | The sentences for hints and screen readers |
| The rest | The views, the keys and the sound |

It uses Stet's look, icons, dialog, toasts, tooltips, shortcuts and undo. It leaves out tabs,
because the levels are links that each have an address, and list_keys, which moves along one axis
where the bed has two.
