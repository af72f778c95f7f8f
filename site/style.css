@import "stet/look";
@palette { color: #2bb8f0; gray: cool }

:root { color-scheme: dark; --font-size: 14px; --glass: rgb(9 18 34 / 0.8); }
html, body { margin: 0; height: 100%; background: #0b1424; }
main { height: 100dvh; display: grid; }

/* The picture, and what floats over it */
.stage { position: relative; min-width: 0; overflow: hidden; background: #0a2a45; }
canvas { position: absolute; inset: 0; width: 100%; height: 100%; touch-action: none; cursor: crosshair; }
.notice { position: absolute; top: 1rem; left: 50%; translate: -50%; margin: 0; padding: 0.75rem 1rem; border-radius: 0.75rem; background: var(--glass); }

.toolbar { position: absolute; inset: auto 0.5rem 0.75rem; display: grid; justify-items: center; gap: 0.4rem; pointer-events: none; }
.hint { margin: 0; color: #cfe6f5; text-align: center; text-shadow: 0 1px 3px #04101f; }
.tools { display: flex; flex-wrap: wrap; justify-content: center; gap: 2px; padding: 4px; border-radius: 0.8rem; background: var(--glass); pointer-events: auto; }
.tools button { flex-direction: column; gap: 2px; width: 3.7rem; height: auto; padding: 0.45rem 0 0.3rem; border: 0; border-radius: 0.6rem; background: none; box-shadow: none; font-size: 0.75rem; }
.tools svg { width: 1.25rem; height: 1.25rem; }
.tools button:hover { background: rgb(255 255 255 / 0.1); }
.tools button[aria-pressed="true"] { background: #ffb627; color: #1a1405; }
.tools .pause { color: #8fdcff; }
