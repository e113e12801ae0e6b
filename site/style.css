@import "stet/look";
@palette { color: #f0a040; gray: cool }

:root { --font-heading: Georgia, "Liberation Serif", serif; --font-size: 14px; }
html, body { margin: 0; height: 100%; overflow: hidden; background: #070b14; }
main { position: fixed; inset: 0; display: flex; }

.plain-view { position: absolute; inset: 0; overflow: hidden; }
canvas { display: block; width: 100%; height: 100%; touch-action: none; }
.no-gpu { position: absolute; top: 45%; left: 50%; translate: -50%; }
canvas.on-track { cursor: pointer; }
