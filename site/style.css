@import "stet/look";
@palette { color: #a9c95a; gray: neutral }

:root {
  --font-heading: "Iowan Old Style", "Palatino Linotype", Palatino, Georgia, serif;
  --sugar: #ffc84a;
  --minerals: #7cc8ff;

  /* This is the color of the ground in the picture, so the canvas has no visible edge. */
  --ground: #101416;
  --line: #272d30;
}

body { margin: 0; background: var(--ground); }

.page {
  display: grid;
  grid-template:
    "top side" auto
    "rock side" minmax(0, 1fr)
    "tools side" auto / minmax(0, 1fr) 20rem;
  height: 100dvh;
  background: var(--ground);
}

.top { grid-area: top; display: flex; flex-wrap: wrap; align-items: center; gap: 0.5rem 1rem; padding: 0.9rem 1.5rem 0.3rem; }
.top h1 { margin: 0 auto 0 0; font-size: 1.7rem; font-weight: 500; }
.sugar { color: var(--sugar); }
.minerals { color: var(--minerals); }

.rock { grid-area: rock; position: relative; }
.rock canvas { position: absolute; inset: 0; width: 100%; height: 100%; touch-action: none; cursor: crosshair; }
.rock .alert { position: absolute; inset: 40% 15% auto; }

.toolbar { grid-area: tools; padding: 0.3rem 1rem 0.7rem; text-align: center; }
.toolbar p { margin: 0.45rem 0 0; font-size: 0.85rem; }
.tools { display: flex; justify-content: center; gap: 0.4rem; }
.tools button { --tint: #e8e2d4; border-color: var(--line); background: none; }
.tools .tool-sun { --tint: var(--sugar); }
.tools .tool-vein { --tint: var(--minerals); }
.tools svg { color: var(--tint); }
.tools [aria-pressed="true"] { border-color: var(--tint); background: color-mix(in srgb, var(--tint) 18%, transparent); }

.notes { grid-area: side; overflow-y: auto; padding: 1.1rem 1.25rem; border-left: 1px solid var(--line); font-size: 0.875rem; }
.notes p { margin: 0.5rem 0 0; }

@media (max-width: 52rem) {
  .page {
    grid-template: "top" auto "rock" min(68dvh, 140vw) "tools" auto "side" auto / minmax(0, 1fr);
    height: auto;
  }

  .top { padding: 0.6rem 0.9rem 0.2rem; }
  .top h1 { font-size: 1.35rem; }
  .tools { gap: 0.25rem; }
  .tools button { flex: 1; flex-direction: column; gap: 0.1rem; max-width: 6rem; height: auto; padding: 0.35rem 0; font-size: 0.72rem; }
  .notes { border-top: 1px solid var(--line); border-left: none; }
}
