@import "stet/look";
@import "./styles/layout.css";
@import "./styles/map.css";
@import "./styles/results.css";
@import "./styles/shading.css";
@import "./styles/dialogs.css";

@palette { color: #16697a; gray: warm }

:root {
  --font-size: 14px;
  --font-heading: "Iowan Old Style", "Palatino Linotype", Palatino, Georgia, serif;
}
