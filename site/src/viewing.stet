// What the person is looking at. None of it changes the results, and none of it is saved.
import ./rules/grid { Cell }
import ./workspace

pub table Panel | label: Str {
  trace         | "Traced cell"
  balance       | "All the rain"
}

pub var panel = Panel.trace
pub var traced: Cell? = none

pub live catchment = @traced.map(cell => workspace.valley.basin.drainage.catchment(cell))

pub fn open_panel(opened: Panel) { @panel = opened }

// Outlines the land that feeds a cell, or clears the outline.
pub fn trace_from(cell: Cell?) { @traced = cell }

// Also brings up the cell's own figures.
pub fn inspect(cell: Cell) {
  @traced = cell
  @panel = :trace
}
