// What the storm does to the open valley.
import ./draft
import ./rules/routing { route }
import ./workspace

// On the starting map.
pub live was =
  route(workspace.valley.basin, workspace.valley.start, workspace.rates, workspace.storm)

// On the map as it's shown, so this follows a stroke as it's made.
pub live now = route(workspace.valley.basin, draft.covers, workspace.rates, workspace.storm)

// On the saved map, so this holds still during a stroke, as the advice does.
pub live finished =
  route(workspace.valley.basin, workspace.covers, workspace.rates, workspace.storm)
