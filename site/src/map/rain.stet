// Plays the storm over the map.
import browser
import math { tau }
import random
import ../draft
import ../results
import ../rules/point { Point }
import ../rules/runoff { Measure }
import ../valley/valley { map_grid }
import ../viewing
import ../workspace
import ./drops { Downpour, Ripple, rain_seconds, ripple_seconds }
import ./water { point_below }

const pixels_per_cell = 24

pub view Rain() {
  <canvas
    class="rain"
    width={map_grid.columns * pixels_per_cell}
    height={map_grid.rows * pixels_per_cell}
    aria-hidden="true"
    on.mount={await play(element)}
  ></canvas>
}

fn play(canvas: HTMLCanvasElement) {
  pen = canvas.get_context("2d") else return
  pen.scale(pixels_per_cell, pixels_per_cell)
  var downpour = Downpour(workspace.valley.basin, draft.covers, results.now.flows)
  var elapsed = 0.0, last_frame = await Window.next_frame()
  while elapsed < rain_seconds or not downpour.is_over() {
    frame = await Window.next_frame()

    // A hidden tab gets no frames, so the gap is limited.
    seconds = min(frame - last_frame, 100.0) / 1000.0
    last_frame = frame
    elapsed += seconds
    downpour.advance(seconds, workspace.valley.basin, draft.covers, results.now.flows)
    pen.clear_rect(0, 0, map_grid.columns, map_grid.rows)
    draw_sky(pen, elapsed)
    for measure in [Measure.water, Measure.soil] { draw_drops(pen, downpour, measure) }
    for ripple in downpour.ripples { draw_ripple(pen, ripple) }
  }

  viewing.set_raining(false)
}

// The cloud's shadow and the falling rain, which fade in and out.
fn draw_sky(pen: CanvasRenderingContext2D, elapsed: F64) {
  strength = min(2.0 * elapsed, rain_seconds - elapsed).clamp(0.0, 1.0)
  (width, height) = (F64(map_grid.columns), F64(map_grid.rows))
  pen.fill_style = "rgb(20 40 70 / {0.24 * strength})"
  pen.fill_rect(0, 0, width, height)

  // The seed is the same in every frame, so each streak keeps to its own track.
  var rng = random.new(1)
  pen.begin_path()
  for _ in 0..4 * workspace.storm.depth {
    fall = rng.float() + 1.1 * elapsed
    y = (fall - fall.floor()) * height
    x = rng.float() * (width + height / 5.0) - y / 5.0
    pen.move_to(x, y)
    pen.line_to(x - 0.3, y + 1.5)
  }

  pen.stroke_style = "rgb(255 255 255 / {0.45 * strength})"
  pen.line_width = 0.05
  pen.stroke()
}

fn draw_drops(pen: CanvasRenderingContext2D, downpour: Downpour, measure: Measure) {
  pen.fill_style = if measure == :water { "#1678e0" } else { "#7a3b0a" }
  for drop in downpour.drops {
    if drop.measure != measure or drop.progress < 0.0 { continue }
    below = point_below(workspace.valley.basin.drainage, drop.cell)
    at = Point.center_of(map_grid, drop.cell).toward(below, drop.progress)
    pen.begin_path()
    pen.arc(at.x, at.y, 0.15, 0, tau)
    pen.fill()
  }
}

fn draw_ripple(pen: CanvasRenderingContext2D, ripple: Ripple) {
  (at, age) = (Point.center_of(map_grid, ripple.cell), ripple.seconds / ripple_seconds)
  pen.stroke_style = "rgb(255 255 255 / {0.8 * (1.0 - age)})"
  pen.line_width = 0.09
  pen.begin_path()
  pen.arc(at.x, at.y, 0.15 + 0.6 * age, 0, tau)
  pen.stroke()
}
