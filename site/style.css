@import "stet/look";

@palette { color: #3cc4d6; gray: cool }

:root { --radius: 8px; --font-size: 14px; --font-heading: "Iowan Old Style", Palatino, Georgia, serif; }
html, body { margin: 0; height: 100%; overflow: hidden; background: #03141f; }
canvas { position: fixed; inset: 0; width: 100%; height: 100%; touch-action: none; cursor: crosshair; }

.panel {
  position: fixed;
  color: #e4f1f4;
  background: rgb(6 18 27 / 0.92);
  border: 1px solid rgb(160 215 230 / 0.18);
  border-radius: 12px;
  box-shadow: 0 6px 28px rgb(0 0 0 / 0.45);
}

.notice { top: 40%; left: 50%; translate: -50%; padding: 1rem 1.5rem; }

.heading { position: fixed; top: 14px; left: 20px; pointer-events: none; user-select: none; text-shadow: 0 1px 6px #02101a; }
.heading h1 { margin: 0 0 2px; font-size: 26px; font-weight: 500; color: #f3ead8; }
.heading p { margin: 0; color: #b5d6de; font-variant-numeric: tabular-nums; }

.toolbar {
  inset: auto 8px 12px;
  width: fit-content;
  margin-inline: auto;
  padding: 8px 12px;
  display: flex;
  flex-wrap: wrap;
  justify-content: center;
  gap: 6px 22px;
  user-select: none;
}

.group, .oxygen label { display: flex; align-items: center; gap: 8px; }
.toolbar button { white-space: nowrap; }
.toolbar .icon[aria-pressed="true"] { color: #04202b; background: #8fe3ee; }
.oxygen input { width: 96px; }
.oxygen button { min-width: 78px; }

.swatch { display: inline-block; flex: none; width: 11px; height: 11px; border-radius: 50%; }
.swatch-ash { background: conic-gradient(#e2482b 25%, #3f8fe0 0 50%, #f7b521 0 75%, #9b62dc 0); }
.swatch-shell { background: conic-gradient(#fbf6ea 50%, #f9a3bd 0); }
.swatch-food { background: #63c947; }
