// A row of little sheets, each shaded by how much of it is used. It shows why a saving comes in
// whole sheets: nothing changes until the last one is empty.
import ../rules/purchase { Purchase }
import ../rules/records { Material }

// `saved` is how many more to draw, crossed out. If that makes over `room`, the first sheets are
// only counted, since they're the full ones.
pub view SheetMeter(purchase: Purchase, material: Material, saved: Int, room: Int) {
  excess = purchase.sheets.size + saved - room
  skipped = if excess > 0 { min(excess + 1, purchase.sheets.size) } else { 0 }

  <span
    class="meter form-{material.form.name} tone-{material.tone.name}"
    role="img"
    aria-label={describe(purchase)}
  >
    if skipped > 0 { <span class="skipped">"{skipped} +"</span> }
    for i, sheet in purchase.sheets[skipped..] key i {
      <span
        class="sheet"
        style.--used="{sheet.percent_used()}%"
        data-tip="{sheet.percent_used()}% used"
      ></span>
    }
    for i in 0..saved { <span class="sheet saved" data-tip="Not needed"></span> }
  </span>
}

fn describe(purchase: Purchase) -> Text {
  if purchase.sheets.is_empty() { return "None to buy" }
  "Used: {purchase.sheets.map(sheet => "{sheet.percent_used()}%").join(", ")}"
}
