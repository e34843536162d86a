@import "stet/look";
@import "./styles/layout.css";
@import "./styles/plan.css";
@import "./styles/handles.css";
@import "./styles/plates.css";
@import "./styles/report.css";
@import "./styles/media.css";

@palette { color: #24407a; gray: warm }

:root {
  --font-heading: "Iowan Old Style", "Palatino Linotype", Palatino, Georgia, "Liberation Serif", serif;
  --font-size: 14px;

  --indigo: #1c2b4d;
  --vermilion: light-dark(#c8402a, #ff7a62);
  --handle: light-dark(#2456c4, #7fa9ff);
  --take-up: light-dark(#0b7d75, #45d0c3);
  --door: light-dark(#7a4fb0, #c3a2f0);
  --marked: #f0a800;
  --paper: light-dark(#f4eee1, #17161a);
  --panel: light-dark(#fffdf8, #211f24);
}
