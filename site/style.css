@import "stet/look";
@import "./styles/layout.css";
@import "./styles/map.css";
@import "./styles/results.css";
@import "./styles/shading.css";
@import "./styles/dialogs.css";
@import "./styles/narrow.css";
@import "./styles/handout.css";

@palette { color: #16697a; gray: warm }

:root {
  --font-size: 14px;
  --font-heading: "Iowan Old Style", "Palatino Linotype", Palatino, Georgia, serif;
}

/* A screen this large is often shown to a room. */
@media (min-width: 1700px) and (min-height: 900px) {
  :root { --font-size: 17px }
}
