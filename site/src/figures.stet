// How amounts are written.
import ./rules/runoff { Measure, cell_square_meters }

// Liters as cubic meters, or grams as kilograms. A small amount keeps its own unit.
pub fn amount_text(amount: Int, measure: Measure) -> Text {
  (small, large) = if measure == :water { ("L", "m³") } else { ("g", "kg") }
  if amount < 0 {
    "−{amount_text(-amount, measure)}"
  } else if 0 < amount < 1000 {
    "{amount} {small}"
  } else if 0 < amount < 9950 {
    "{tenths_text(rounded(amount, 100))} {large}"
  } else {
    "{rounded(amount, 1000).with_commas()} {large}"
  }
}

pub fn change_text(was: Int, now: Int) -> Text {
  if now == was { return "as at the start" }
  if was == 0 { return "new" }
  arrow = if now < was { "↓" } else { "↑" }
  "{arrow} {share_text((now - was).abs(), was)}"
}

pub fn share_text(part: Int, whole: Int) -> Text {
  tenths = rounded(part * 1000, whole)
  if tenths == 0 and part > 0 { "<0.1%" } else { "{tenths_text(tenths)}%" }
}

pub fn area_text(cells: Int) -> Text {
  "{(F64(cells * cell_square_meters) / 10_000.0).to_fixed(2)} ha"
}

pub fn cells_text(cells: Int) -> Text { "{cells.with_noun("cell", "cells")}, {area_text(cells)}" }

fn rounded(amount: Int, unit: Int) -> Int { (2 * amount + unit) / (2 * unit) }

fn tenths_text(tenths: Int) -> Text { "{(tenths / 10).with_commas()}.{tenths % 10}" }
