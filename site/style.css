@import "stet/look";

@palette { color: #3cc4d6; gray: cool }

:root { --radius: 8px; --font-size: 14px; --font-heading: "Iowan Old Style", Palatino, Georgia, serif; }
html, body { margin: 0; height: 100%; overflow: hidden; background: #03141f; }
canvas { position: fixed; inset: 0; width: 100%; height: 100%; touch-action: none; cursor: crosshair; }

/* The heading, the zoom buttons, the core and the toolbar each have their own part of a grid, so
   none can cover another, however many lines they take. */
main {
  position: fixed;
  inset: 0;
  padding: 10px 14px 12px;
  display: grid;
  grid-template:
    "heading zoom" auto
    "heading right" auto
    "left right" minmax(0, 1fr)
    "toolbar toolbar" auto / minmax(0, 1fr) auto;
  gap: 8px;
}

.panel {
  position: relative;
  color: #e4f1f4;
  background: rgb(6 18 27 / 0.97);
  border: 1px solid rgb(160 215 230 / 0.18);
  border-radius: 12px;
  box-shadow: 0 6px 28px rgb(0 0 0 / 0.45);
}

.notice { position: fixed; top: 40%; left: 50%; translate: -50%; padding: 1rem 1.5rem; }

.heading p.invitation, .heading p.airless { color: #ffd98f; }

.zoom { grid-area: zoom; place-self: start end; position: relative; }
.zoom > * { position: static; }

.heading { grid-area: heading; place-self: start; padding: 4px 12px 8px; pointer-events: none; user-select: none; }
.heading h1 { margin: 0 0 2px; font-size: 26px; font-weight: 500; color: #f3ead8; }
.heading p { margin: 0; color: #b5d6de; font-variant-numeric: tabular-nums; }
.legend ul { display: flex; flex-wrap: wrap; gap: 0 12px; max-width: 310px; margin: 0; padding: 0; color: #b5d6de; font-size: min(13px, 1em); }
.legend li { display: flex; align-items: center; gap: 5px; margin: 0; }

.crosshair {
  position: fixed;
  width: 19px;
  height: 19px;
  translate: -50% -50%;
  background: linear-gradient(white 0 0) center / 100% 3px no-repeat, linear-gradient(white 0 0) center / 3px 100% no-repeat;
  filter: drop-shadow(0 0 1px black) drop-shadow(0 0 2px black);
  pointer-events: none;
}

/* The stick's ring. Its inner edge runs through the middles of the furthest cells that it takes in. */
.stick {
  position: fixed;
  box-sizing: content-box;
  aspect-ratio: 1;
  translate: -50% -50%;
  border: 2px solid white;
  border-radius: 50%;
  box-shadow: 0 0 0 1.5px #06121b;
  pointer-events: none;
}

/* label.stet measures it and puts it in its place, so its size mustn't depend on where it is. */
.label { position: fixed; display: grid; width: max-content; max-width: 100vw; padding: 6px 10px; pointer-events: none; }
.label small { color: #8fc3cf; }
.label .moves { color: #f3ead8; font-size: 13px; line-height: 19px; }

.toolbar {
  grid-area: toolbar;
  justify-self: center;
  max-width: min(1080px, 100%);
  padding: 8px 12px;
  display: flex;
  flex-wrap: wrap;
  justify-content: center;
  gap: 6px 22px;
  user-select: none;
}

/* This holds the rest of a folded toolbar. Nothing can be in front of it, so the label waits. */
.more { --popover-width: min(560px, 100vw - 10px); }
.more > [role="dialog"] { padding: 6px 2px; display: flex; flex-wrap: wrap; justify-content: center; gap: 4px 6px; background: #06121b; }
main:has(.more) .label { display: none; }

.group, .oxygen label { display: flex; align-items: center; gap: 8px; }
.toolbar button { white-space: nowrap; }
.toolbar .toggle[aria-pressed="true"] { color: #04202b; background: #8fe3ee; }
.oxygen input { width: 96px; }
.oxygen button { min-width: 78px; }
.animals { display: flex; justify-content: center; gap: 22px; }
.animals label { display: flex; align-items: center; gap: 7px; min-height: 26px; white-space: nowrap; cursor: pointer; }
.animals .count { display: flex; align-items: center; gap: 4px; min-width: calc(15px + 2ch); font-variant-numeric: tabular-nums; }
.animals label:not(:has(:checked)) { color: #86a5ae; }

.swatch { display: inline-block; flex: none; width: 11px; height: 11px; border-radius: 50%; }
.swatch-ash { background: conic-gradient(#e2482b 25%, #3f8fe0 0 50%, #f7b521 0 75%, #9b62dc 0); }
.swatch-shell { background: conic-gradient(#fbf6ea 50%, #f9a3bd 0); }
.swatch-food { background: #63c947; }
.swatch-front { height: 0; border-top: 2px dashed #89f3ff; border-radius: 0; translate: 0 -3px; }

.guide { width: min(640px, 100vw - 24px); max-width: none; background: #06121b; }
.guide header { display: flex; align-items: start; justify-content: space-between; }
.guide dl.shortcuts { display: block; columns: 2; column-gap: 28px; }
.guide h2 { font: 500 22px var(--font-heading); color: #f3ead8; }
.guide .entries { padding: 0; }
.guide .entries li { display: flex; align-items: baseline; gap: 10px; }

/* Its width and main's padding add up to panel_room in src/ui/layouts.stet. */
.core {
  grid-area: right;
  align-self: start;
  width: 370px;
  max-height: 100%;
  overflow-y: auto;
  padding: 10px 14px 12px;
  font-size: 14px;
  display: flex;
  flex-direction: column;
  gap: 4px;
}

.core.on-left { grid-area: left; }
.core header { display: flex; align-items: center; }
.core h2 { flex: 1; margin: 0; font: 500 19px var(--font-heading); color: #f3ead8; }
.core p { flex: none; margin: 0; }
.core .words { flex: none; min-height: 3lh; }
.core .search { flex: none; display: flex; align-items: center; }
.core .search button { flex: none; margin-right: 10px; }
.core .search p { flex: initial; line-height: 1.2; }
.core .no-other { color: #ffcf8a; font-size: 13px; }
.core .culprit { color: #f3ead8; }
.core .verdict { color: #9fe8c4; }
.core .verdict.misled { color: #ffcf8a; }
.core .hint { color: #86a5ae; font-size: 13px; }
.core .error, .core .unlabeled { color: #b5d6de; font-size: 13px; }
.core .error { min-height: 2lh; }

.core-chart { min-height: 280px; user-select: none; }
.core-chart .grains { fill: currentColor; shape-rendering: crispEdges; }
.core-chart .tie { fill: none; stroke: currentColor; stroke-width: 1; opacity: 0.7; }
.core-chart .tie.mixed-up { stroke-width: 2.5; opacity: 1; }
.core-chart .ring { fill: none; stroke: white; stroke-width: 2; }
.core-chart .ring .edge { stroke: #06121b; stroke-width: 5; }
.core-chart text { fill: color-mix(in srgb, currentColor 75%, white); font-size: 13.5px; dominant-baseline: middle; }
.core-chart .title { fill: #b5d6de; }
.core-chart .scale path { stroke: #86a5ae; }
.core-chart .depth { fill: #86a5ae; text-anchor: end; }
.core-chart .apparent { text-anchor: end; }

/* The rest of this file is the layouts for smaller windows. src/ui/layouts.stet lists them by these
   names, and says which of their numbers the code has too. */

/* Stacked. Each animal's name goes over its switch, so that they don't need a row of their own. */
@media (max-width: 1007px), (pointer: coarse) {
  .animals { gap: 12px; }
  .animals label { display: grid; grid-template-columns: auto auto; place-content: center; gap: 1px 6px; font-size: 12px; }
  .animals .name { grid-area: 1 / 1 / 2 / 3; text-align: center; }
  .animals input { justify-self: end; }
}

/* Tight. */
@media (max-width: 860px) {
  .toolbar, .toolbar button, .oxygen label { font-size: 14px; }
  .toolbar { padding: 6px; gap: 4px 6px; }
  .oxygen input { width: clamp(56px, 100vw - 300px, 96px); }
  .oxygen button { min-width: 68px; }
  .group, .oxygen label { gap: 4px; }
  .toolbar button { padding-inline: 8px; }
}

/* Narrow. */
@media (max-width: 640px) {
  .animals { flex-basis: 100%; justify-content: space-around; gap: 2px; }
}

/* Phone, held either way. */
@media (max-width: 640px), (max-height: 480px) {
  main { padding: 8px; }
  .heading { padding: 3px 10px 6px; }
  .heading h1 { font-size: 20px; }
  .heading, .core button { font-size: 14px; }
  .core .hint, .core h2 { display: none; }

  /* The panel's buttons share one row. */
  .core header { position: absolute; top: 6px; right: 6px; height: 44px; }
  .core .search { min-height: 44px; margin: -4px 128px 0 0; }
}

/* Tiny. Here a heading with a legend and a notice would hide the bed, or push the toolbar out. */
@media (max-width: 359px), (max-width: 640px) and (max-height: 559px), (max-height: 389px) {
  main { row-gap: 4px; }
  .heading { font-size: 12px; line-height: 15px; }
  .heading h1 { margin: 0; font-size: 16px; }
}

/* Narrowest. This saves the toolbar a row, and keeps the others inside it. */
@media (max-width: 359px) {
  .toolbar { padding-inline: 2px; }
  .toolbar button:not(.icon) svg { display: none; }
  .animals label { font-size: 11px; white-space: normal; }

  /* The search's answer has no room beside its button, so it gets a line of its own. */
  .core .no-other { white-space: nowrap; }
  .core .search { flex-wrap: wrap; }
  .core.folded .search { flex-wrap: wrap-reverse; }
}

/* Cramped. The heading keeps only its figures, notices and legend, to make room for a core's reading. */
.cramped .heading { padding-block: 4px; font-size: 12px; line-height: 15px; }
.cramped .heading :is(h1, .animals-digging, .legend > p) { display: none; }
.cramped .legend ul { max-width: none; column-gap: 8px; }
.cramped .core { gap: 2px; }
.cramped .core .words { line-height: 1.25; }

/* Upright. The reading covers the water, and leaves a strip of the bed to press.
   Folded, it sinks to the toolbar, and uncovers the surface. */
@media (max-width: 640px) and (min-height: 481px), (max-width: 559px) {
  .core, .core.on-left { grid-area: left / left / left / right; width: auto; max-height: calc(100% - 36px); }
  .core.folded { align-self: end; max-height: 100%; }

  /* A folded panel grows upward, so its buttons go at the bottom, where they stay put. */
  .core.folded header { top: auto; bottom: 6px; }
  .core.folded .search { order: 1; margin: 0 128px -6px 0; }
}
