// A link to a bed with its marks.
import ./level { BedId }
import ./notation { write_marks }
import ./sheet { Sheet }

// What follows the page's own address in a link to this bed with these marks.
pub fn query_for(id: BedId, sheet: Sheet) -> Text {
  claim result.starts_with("?bed={id.key()}") and result.size <= "?bed={id.key()}".size + 150

  plain = "?bed={id.key()}"
  if sheet == Sheet.blank(sheet.side, sheet.widest) { return plain }
  "{plain}&marks={write_marks(sheet)}"
}
