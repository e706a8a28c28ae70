/* The map keeps its colors in dark mode, as a printed one would. Its lengths are in cells. */
.map {
  position: relative;
  aspect-ratio: 3 / 2;
  overflow: hidden;
  border-radius: 10px;
  box-shadow: 0 0 0 1px rgb(0 0 0 / 0.14), 0 4px 16px rgb(50 40 10 / 0.16);
}
.map > svg, .map > canvas { position: absolute; inset: 0; width: 100%; height: 100%; will-change: transform }
.map path { stroke-linecap: round; stroke-linejoin: round }

.bare, #crop-0 rect { fill: #ecd9a0 }
#crop-1 rect { fill: #e5cb8c }
#crop-2 rect { fill: #f0e2b4 }
[id^="crop-"] path { stroke: rgb(150 110 40 / 0.1); stroke-width: 0.07 }
#forest rect { fill: #3f7a4c }
#forest circle { fill: #579560; stroke: #356b43; stroke-width: 0.06 }
#pavement rect { fill: #85868d }
#pavement path { stroke: #c9c9cc; stroke-width: 0.06 }
#wetland rect { fill: #5fd6c4 }
#wetland path { stroke: #0b5853; stroke-width: 0.07 }
#strip rect { fill: #a9dc4f }
#strip path { fill: none; stroke: #639a22; stroke-width: 0.05 }

.crop-0, .cover-field { fill: url(#crop-0) }
.crop-1 { fill: url(#crop-1) }
.crop-2 { fill: url(#crop-2) }
[class^="crop-"] { stroke: rgb(150 120 60 / 0.2); stroke-width: 0.06 }
[class^="cover-"] { stroke-width: 0.08 }
.cover-forest { fill: url(#forest); stroke: #2f6240 }
.cover-pavement { fill: url(#pavement); stroke: #66676e }
.cover-wetland { fill: url(#wetland); stroke: #0f766e }
.cover-strip { fill: url(#strip); stroke: #5b901f }

.contours { fill: none; stroke: rgb(95 65 25 / 0.22); stroke-width: 0.045 }

.stream, .rill { fill: none }
.stream.water, .rill { stroke: #3f9be6 }
.stream.soil { stroke: #8a4a12 }
.rill-0 { stroke-width: 0.04; opacity: 0.4 }
.rill-1 { stroke-width: 0.07; opacity: 0.65 }
.rill-2 { stroke-width: 0.12; opacity: 0.85 }
.ponds { fill: #58a9ea; stroke: #2a78b8; stroke-width: 0.1 }

.surface { cursor: crosshair; touch-action: none; user-select: none; outline: none }
.map:has(.surface:focus-visible) { outline: 2px solid var(--ring); outline-offset: 2px }
.cursor { fill: rgb(255 255 255 / 0.3); stroke: #1b2426; stroke-width: 0.1; pointer-events: none }

.pin { pointer-events: none; fill: var(--pin); stroke: white; stroke-width: 0.12 }
.pin path { stroke: var(--pin); stroke-width: 0.14 }
.pin text { fill: white; stroke: none; font: 700 1.05px var(--font-sans); text-anchor: middle; dominant-baseline: central }
.gauge { --pin: #16394a }
.gauge rect { rx: 0.4px }

.veil { fill: rgb(16 30 38 / 0.32); fill-rule: evenodd }
.catchment { fill: none; stroke: white; stroke-width: 0.18 }
.onward { fill: none; stroke: white; stroke-width: 0.22; stroke-linecap: round; stroke-dasharray: 0 0.5 }
.traced { fill: none; stroke: #d81b60; stroke-width: 0.24 }

.boundary { fill: none; stroke: #24150a }
.boundary.faint { stroke-width: 0.1; stroke-dasharray: 0.4 0.3; opacity: 0.5 }
.boundary.casing { stroke: #ffd83d; stroke-width: 0.4 }
.boundary.chosen { stroke-width: 0.2; stroke-dasharray: 0.55 0.45 }

.strips { --pin: #b4480e }
.wetlands { --pin: #8a2d96 }
.offer { --pin: #b0175c }
:is(.strips, .wetlands, .pin.offer) rect { rx: 0.85px }
.plot { fill: rgb(255 255 255 / 0.45); stroke: var(--pin); stroke-width: 0.14 }
.pick rect { rx: 0.15px; fill: var(--pin); stroke: white; stroke-width: 0.06 }
.pick text { fill: white; font: 700 0.76px var(--font-sans); text-anchor: middle; dominant-baseline: central }
