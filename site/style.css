@import "stet/look";
@palette { color: #f2b632; gray: cool }

html, body { margin: 0; height: 100%; overflow: hidden; background: #0c1226; }
main { height: 100%; color: #eef3fb; user-select: none; }
canvas { position: fixed; inset: 0; width: 100%; height: 100%; touch-action: none; cursor: crosshair; }

.panel { background: rgb(12 18 38 / 0.8); border-radius: 12px; pointer-events: auto; }
.no-gpu { position: fixed; inset: 40% 0 auto; text-align: center; }

/* labels.stet gives each of these its size in pixels, so the text is sized in pixels too. */
.overlay { position: fixed; inset: 0; pointer-events: none; }
.overlay span { position: absolute; display: grid; place-content: center; border-radius: 5px; font-size: 12px; font-weight: 700; white-space: nowrap; box-shadow: 0 0 0 1px #0c1226; }
.depth { color: #221500; background: #ffb81f; }
.depth.impassable { color: #fff; background: #d1242f; }
.overlay .price { color: #ffe066; background: rgb(12 18 38 / 0.85); }

/* The bars span the window, but only the panels in them take the pointer. */
main > header, main > footer { position: fixed; left: 12px; right: 12px; display: flex; gap: 6px; pointer-events: none; }
main > header { top: 12px; justify-content: space-between; align-items: start; }
main > footer { bottom: 12px; flex-direction: column; align-items: center; }

.dashboard { min-width: 0; padding: 10px 14px; }
.dashboard h1 { margin: 0 0 4px; font-size: 0.75rem; letter-spacing: 0.12em; text-transform: uppercase; color: #f7cd6a; }
.dashboard dl { display: flex; flex-wrap: wrap; gap: 0 12px; margin: 0; }
.dashboard dt { font-size: 0.72rem; color: #aebbd4; }
.dashboard dd { margin: 0; font-size: 1.1rem; font-weight: 600; font-variant-numeric: tabular-nums; white-space: nowrap; }
.date { min-width: 6.4rem; }
.air { min-width: 3.9rem; }

.record { margin: 4px 0 0; font-size: 0.8rem; color: #cdd7ea; }

/* The marks differ in shape as well as in color. */
.marks { display: flex; gap: 3px; align-items: end; margin: 0; padding: 0; list-style: none; }
.marks li { width: 9px; margin: 5px 0 0; border-radius: 2px; }
.mark-smooth { height: 14px; background: #6fdc8c; }
.mark-bumpy { height: 9px; background: #f7cd6a; }
.mark-turned_back { height: 4px; background: #ff7a66; }

.toasts { --toasts-inset: 64px 12px auto auto; }

.advice { margin: 0; padding: 2px 10px; border-radius: 8px; font-size: 0.85rem; text-align: center; background: rgb(12 18 38 / 0.6); }
.advice.urgent { color: #221500; background: #f7cd6a; }

.tools { display: flex; gap: 4px; padding: 4px; }
.tools button { height: auto; padding: 5px 12px; gap: 9px; color: inherit; line-height: 1.2; text-align: start; }
.tools svg { width: 22px; height: 22px; }
.tools small { display: block; font-size: 0.72rem; font-weight: 400; color: inherit; opacity: 0.8; }
.panel button[aria-pressed="true"] { color: #221500; background: #f7cd6a; }

.controls { display: flex; gap: 2px; padding: 4px; }
.controls button { color: inherit; }

.help { width: min(38rem, 100vw - 24px); max-width: none; user-select: text; }
.help h2 { outline: none; }
.help footer { position: sticky; bottom: 0; }
.help p { color: inherit; }
.help .shortcuts { columns: 3; column-gap: 1.5rem; font-size: 0.85rem; }
.legend { display: flex; flex-wrap: wrap; gap: 4px 16px; padding: 0; list-style: none; font-size: 0.85rem; }
.legend li { display: flex; gap: 6px; align-items: center; margin: 0; }
.legend li::before { content: ""; width: 14px; height: 14px; border-radius: 3px; background: var(--swatch); }
.swatch-thawed { --swatch: #96602f; }
.swatch-frozen { --swatch: #5a6490; }
.swatch-ice { --swatch: #aee0f2; }
.swatch-meltwater { --swatch: #14708c; }
.swatch-foam { --swatch: #ff7fae; }

.office { width: min(58rem, 100vw - 24px); max-width: none; margin-top: 16px; padding: 24px; scroll-padding-top: 72px; user-select: text; }
.office > header { position: sticky; top: -24px; z-index: 5; display: flex; gap: 12px; justify-content: space-between; align-items: center; margin: -24px -24px 0; padding: 12px 24px; background: inherit; }
.office :is(h2, h3, p) { margin: 0; }
.order { display: grid; gap: 10px; max-width: 30rem; margin: 0 0 24px; }
.order .row { --gap: 20px; }
.order-depth, .quote .shortfall { color: #f7cd6a; }
.order-slider { display: flex; gap: 8px; align-items: center; }
.order-slider input { flex: 1; min-width: 0; }

/* It keeps room for both of its lines, so that Fill now stays put as the depth changes. */
.quote { min-height: 3.2rem; }
.quote strong { font-size: 1.1rem; font-variant-numeric: tabular-nums; }

.books { margin-top: 8px; font-size: 0.85rem; }
.books tbody tr:last-child { font-weight: 700; color: #f7cd6a; }

/* Notices would cover the order, so they go to the bottom, where the totals can scroll clear of them. */
main:has(.office) .toasts { --toasts-inset: auto 12px 12px auto; }
main:has(.toast) .office { padding-bottom: 88px; scroll-padding-bottom: 88px; }

.heat-scale { display: flex; gap: 8px; align-items: center; max-width: 100%; padding: 3px 12px; font-size: 0.8rem; white-space: nowrap; pointer-events: none; }
.heat-scale strong { min-width: 8rem; text-align: end; font-variant-numeric: tabular-nums; }
.ramp { width: 7rem; height: 9px; border-radius: 5px; background: linear-gradient(90deg, #1b1464, #2278d4 43%, #a8e6f0 72%, #ffe9a0 73%, #e0381e); }

canvas.looking { cursor: grab; }
canvas:focus-visible { outline: 2px solid rgb(247 205 106 / 0.6); outline-offset: -2px; }

/* It's drawn over the panels, so that it can't be lost behind one. */
.crosshair { position: fixed; z-index: 1; width: 16px; height: 16px; translate: -50% -50%; border: 2px solid #fff; border-radius: 50%; box-shadow: 0 0 0 2px #0c1226; pointer-events: none; }

@media (max-width: 720px) {
  main > header, main > footer { left: 6px; right: 6px; }
  .controls { flex-direction: column; }
  .tools { gap: 0; }
  .tools button { flex-direction: column; justify-content: start; gap: 2px; padding: 6px; font-size: 0.72rem; text-align: center; }
  .tools small { font-size: 0.62rem; }
  .toasts { --toasts-inset: 130px 60px auto 6px; }
  main:not(:has(.office)) .toasts { max-width: calc(100vw - 70px); }
}

@media (max-height: 480px) {
  .dashboard { padding: 4px 12px 6px; }
  .dashboard h1 { display: none; }
}

/* A box of their own keeps the books' headings in view. */
@media (min-width: 48rem) {
  .books { max-height: max(100dvh - 200px, 12rem); }
}

/* A year is a card here, with its nine figures in three rows. */
@media (max-width: 36rem) {
  .books tbody tr { display: grid; grid-template-columns: repeat(3, 1fr); gap: 4px 0; }
  .books tbody td { display: block; padding: 0; text-align: start; }
  .books tbody td::before { display: block; position: static; float: none; width: auto; margin: 0; font-size: 0.72rem; font-weight: 400; }
  .books tbody tr::before, .books tbody tr::after { display: none; }
  .books tbody tr > :first-child { grid-column: 1 / -1; }
}

/* The dashboard has to leave room for the controls here. */
@media (max-width: 380px), (max-height: 510px) and (min-width: 540px) and (max-width: 660px) {
  .dashboard { padding-inline: 8px; }
  .dashboard dl { gap: 0 8px; }
  .dashboard dd { font-size: 1rem; }
  .date { min-width: 5.4rem; }
  .air { min-width: 3.3rem; }
  .record { font-size: 0.75rem; }
}

/* A column of seven controls at a finger's size would run into the advice in these. */
@media (max-height: 510px) and (min-width: 540px) {
  .controls { flex-direction: row; }
}

@media (max-height: 510px) and (max-width: 600px) {
  .controls button { width: 36px; min-width: 0; height: 32px; min-height: 0; }
}
