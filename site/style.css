@import "stet/look";
@palette { color: #f0a040; gray: cool }

:root { --font-heading: Georgia, "Liberation Serif", serif; --font-size: 14px; }
html, body { margin: 0; height: 100%; overflow: hidden; background: #070b14; }
main { position: fixed; inset: 0; display: flex; }

.plain-view { position: absolute; inset: 0; overflow: hidden; }
canvas { display: block; width: 100%; height: 100%; touch-action: none; }
canvas.on-track { cursor: pointer; }
canvas.lifting { cursor: crosshair; }
.no-gpu { position: absolute; top: 45%; left: 50%; translate: -50%; }

/* The words lie over the canvas, and let the pointer through to it. */
.board { position: relative; flex: 1; min-width: 0; overflow: clip; container-type: inline-size; color: #a9b6cf; user-select: none; }
.board :is(p, h1, h2, ul) { margin: 0; }
.board b { color: #ffd9a0; font-weight: 600; font-variant-numeric: lining-nums tabular-nums; }
.board > :is(header, footer) { position: absolute; inset-inline: 0; display: flex; justify-content: space-between; gap: 0.5rem 2rem; padding: 1rem 1.5rem; pointer-events: none; text-shadow: 0 1px 4px #000; }
.board > header { top: 0; background: linear-gradient(#04070ecc, transparent); }
.board > footer { bottom: 0; flex-wrap: wrap; align-items: center; background: linear-gradient(transparent, #04070ecc); }
.toasts { --toasts-inset: auto 1.5rem 4.5rem auto; }

.heading h1 { font: 600 0.7rem/1.4 var(--font-sans); letter-spacing: 0.2em; text-transform: uppercase; color: #e09a4c; }
.heading h2 { font: 400 1.75rem/1.2 var(--font-heading); color: #f4ead8; }
.heading button { margin: 0.5rem 0.5rem 0 0; pointer-events: auto; text-shadow: none; }
.advice { max-width: 36rem; color: #bcc8de; }
.unfit { color: #ff9aa0; font-weight: 600; }

.bill { flex: none; align-self: start; text-align: right; background: #050912a0; box-shadow: 0 0 1.5rem 1.5rem #050912a0; }
.needed b { font: 400 2.3rem/1.1 var(--font-heading); font-variant-numeric: lining-nums; }
.needed.overdrawn b { color: #ff6b74; }
.targets { display: flex; justify-content: end; gap: 0.9rem; padding: 0; list-style: none; color: #7d8aa5; }
.earned, .best { color: #ffc861; }
.stock span { color: #7fe6c2; }

footer nav { display: flex; flex-wrap: wrap; gap: 0.15rem; pointer-events: auto; text-shadow: none; }
footer nav button { padding-inline: 0.6rem; color: #c5d0e6; }
footer nav button[aria-pressed="true"] { color: #ffc861; background: #ffc86124; }
.help ul { padding-left: 1.2rem; list-style: disc; }
dialog, .toast { background: #101727; }
dialog p { color: #bcc8de; }
dialog h2 { font: 400 1.5rem/1.2 var(--font-heading); outline: none; }
.chart-number { display: grid; grid-template-columns: minmax(0, 1fr) auto; gap: 0.5rem; }
.chart-number button { align-self: end; }
.chart-number p { grid-column: 1 / -1; margin: 0; }
.charts { display: grid; gap: 0.25rem; }
.charts button { display: flex; justify-content: space-between; height: auto; padding: 0.5rem 0.75rem; text-align: left; background: #1a2438; }
.charts button:hover { background: #24314c; }
.charts button[aria-current="true"] { box-shadow: inset 3px 0 #e09a4c; }
.charts small { display: block; color: #93a0ba; }

.signs { position: absolute; inset: 0; pointer-events: none; }
.sign { position: absolute; translate: -50% -50%; text-align: center; width: max-content; line-height: 1.1; text-shadow: 0 0 3px #000, 0 0 8px #000; }
.sign small { display: block; font-size: 0.68rem; line-height: 1.2; color: #b9c2d6; }
.sign .impossible b { color: #ff6b74; }
.sign .light-name b { font: italic 400 1rem/1.1 var(--font-heading); color: #e8eefc; }
.depot-name { font-weight: 600; font-size: 0.75rem; color: #7fe6c2; }
.cramped small { display: none; }
.cramped .sign b { font-size: 0.65rem; }

/* The keyboard's cursor shows only while it has the focus. */
.cursor { position: absolute; translate: -50% -50%; width: 6px; height: 6px; border-radius: 50%; background: #fff; opacity: 0; pointer-events: none; }
.cursor:focus { opacity: 1; outline: 2px solid #ffc861; outline-offset: 3px; }
.cursor small { position: absolute; top: 1.2rem; left: 50%; translate: -50%; width: 6.5rem; text-align: center; font-size: 0.68rem; line-height: 1.2; color: #f4ead8; text-shadow: 0 0 3px #000, 0 0 8px #000; }

@container (width < 44rem) {
  .board > :is(header, footer) { flex-direction: column; padding: 0.75rem; font-size: 0.8rem; }
  .bill { text-align: left; background: none; box-shadow: none; }
  .targets { justify-content: start; }
  footer nav span { display: none; }
  .ledger { font-size: 0.68rem; }
}

.reckoning { box-sizing: border-box; flex: none; width: 440px; display: flex; flex-direction: column; gap: 0.9rem; padding: 1.25rem; overflow-y: auto; color: #a9b6cf; background: #0a0f1b; border-left: 1px solid #1c2538; }
.reckoning > * { flex: none; margin: 0; }
.reckoning h2 { font: 400 1.4rem/1.2 var(--font-heading); color: #f4ead8; }
.reckoning :is(tr, th, td) { background: none; }
.reckoning :is(th, td) { height: auto; padding: 0.4rem 0.35rem; font-size: 0.8rem; white-space: normal; }
.reckoning :is(th, td) * { white-space: inherit; }
.reckoning td:is(:nth-child(5), :last-child) { color: #ffd9a0; }
.opinion { color: #8fc0ff; }

@media (width < 56rem) {
  main { flex-direction: column; }
  .reckoning { width: auto; max-height: 38%; border-left: none; }
}

@media (width < 28rem) {
  .reckoning { padding-inline: 0.75rem; }
  .reckoning :is(th, td) { padding-inline: 0.2rem; font-size: 0.72rem; }
}
