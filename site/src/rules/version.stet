// What a mark, Start over, a link, Undo and Redo each do to a bed's marks.
//
// A bed has a version in the save, and another in each tab that shows it. The tab's may be behind,
// if another tab has saved and this one hasn't heard yet. A move changes both: `shown_after` gives
// the tab's next version, and `saved_after` gives the save's.
import extra/undo { History }
import ./grid { Spot, spots }
import ./sheet { Sheet }

// A bed's marks. If they came by Start over or "Use the link's", `replaced` has the ones that they
// took the place of.
pub data Version { sheet: Sheet, replaced: Sheet? = none }

// Each move holds what the player is going to. Undo and Redo take theirs from the tab's history.
pub type Move = mark(Sheet) | replace(Sheet) | undo(Version) | redo(Version)

// The steps of Undo for a tab that has just loaded this version. Only a replacement outlasts the
// visit that made it, so there's at most one.
pub fn Version.history(self) -> History<Version> {
  var steps = History<Version>.new()
  if @replaced is some(sheet) { steps.record(Version { sheet }) }
  steps
}

// What a tab shows after a move, unless it turns out to have been behind.
pub fn shown_after(shown: Version, move: Move) -> Version {
  match move {
    :mark(sheet) => Version { sheet }
    :replace(sheet) => Version { sheet, replaced: shown.sheet }
    :undo(wanted) | :redo(wanted) => wanted
  }
}

// What's saved after a move, or none if the save stays as it is.
pub fn saved_after(saved: Version, shown: Version, move: Move) -> Version? {
  spec wanted = shown_after(shown, move)
  spec is_retracing = move is :undo(_) | :redo(_)
  spec is_replacing = move is :replace(_) | :redo(_) and wanted.replaced is not none
  spec is_changed = any spot: Spot {
    spot.is_within(saved.sheet.side)
      and wanted.sheet.marks_on(spot) != shown.sheet.marks_on(spot)
      and wanted.sheet.marks_on(spot) != saved.sheet.marks_on(spot)
  }

  claim (result is not none)
    == (is_changed and (not is_retracing or can_retrace(saved, shown, wanted)))

  // A replacement remembers exactly the marks that were saved, and any other change forgets them.
  claim if result is some(next) {
    if is_replacing { identical(next.replaced, some(saved.sheet)) } else { next.replaced is none }
  }

  // Neither Undo nor Redo ever changes a hole that another tab has marked since.
  claim if is_retracing and result is some(next) {
    every spot: Spot {
      if saved.sheet.marks_on(spot) != shown.sheet.marks_on(spot) {
        next.sheet.marks_on(spot) == saved.sheet.marks_on(spot)
      }
    }
  }

  match move {
    :mark(sheet) => marked(saved, shown, sheet)
    :replace(sheet) => replaced(saved, shown, sheet)
    :undo(to) | :redo(to) if not can_retrace(saved, shown, to) => none

    // Redoing a replacement counts as doing it again. Undoing back to one doesn't.
    :redo(to) if to.replaced is not none => replaced(saved, shown, to.sheet)
    :undo(to) | :redo(to) => marked(saved, shown, to.sheet)
  }
}

// Only the holes that the player changed are taken, since another tab may have marked others.
fn marked(saved: Version, shown: Version, wanted: Sheet) -> Version? {
  var sheet = copy saved.sheet
  sheet.take_changes(shown.sheet, wanted)
  if not spots(sheet.side).any(spot => sheet.differs_at(saved.sheet, spot)) { return none }
  Version { sheet }
}

fn replaced(saved: Version, shown: Version, wanted: Sheet) -> Version? {
  Version { ..try marked(saved, shown, wanted), replaced: saved.sheet }
}

// Whether Undo or Redo may go from the version that a tab shows to another.
fn can_retrace(saved: Version, shown: Version, wanted: Version) -> Bool {
  // It never changes a hole that another tab has marked since.
  claim if result {
    every spot: Spot {
      if spot.is_within(saved.sheet.side)
          and saved.sheet.marks_on(spot) != shown.sheet.marks_on(spot) {
        wanted.sheet.marks_on(spot) == shown.sheet.marks_on(spot)
      }
    }
  }

  // Replaced marks are never mixed with later ones, and nothing else stands in their way.
  claim if result and shown.replaced is not none { saved.sheet == shown.sheet }
  claim if saved == shown { result }

  if shown.replaced is not none { return not shown.is_behind(saved) }
  not spots(saved.sheet.side).any(spot => {
    saved.sheet.differs_at(shown.sheet, spot) and wanted.sheet.differs_at(shown.sheet, spot)
  })
}

// Whether another tab has been at work on the bed. It may have ended on the same marks, by
// replacing others. A save with nothing replaced is no such sign, since undoing back to a
// replacement leaves it like that.
pub fn Version.is_behind(self, saved: Version) -> Bool {
  saved.sheet != @sheet or (saved.replaced is not none and saved.replaced != @replaced)
}
