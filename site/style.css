@import "stet/look";
@palette { color: #e8b96a; gray: cool }

:root { --font-size: 14px; --glass: rgb(9 18 26 / 0.82); --edge: rgb(255 255 255 / 0.14); }

html, body { margin: 0; height: 100%; overflow: hidden; background: #0b141c; }
main { position: fixed; inset: 0; display: grid; grid-template: minmax(0, 1fr) auto / minmax(0, 1fr); }

.stage { position: relative; overflow: clip; }
canvas { position: absolute; inset: 0; width: 100%; height: 100%; touch-action: none; cursor: grab; outline-offset: -2px; }
canvas.over-water { cursor: pointer; }
.no-gpu { position: absolute; top: 50%; left: 50%; translate: -50% -50%; }

.gate { position: absolute; translate: -50% -50%; border: 1px solid #e8b96a99; border-radius: 1rem; color: #ffe3b0; background: var(--glass); }
.gate:hover, .gate.open { color: #1a1205; background: #e8b96a; }
