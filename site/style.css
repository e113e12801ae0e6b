@import "stet/look";
@palette { color: #f0a040; gray: cool }

:root { --font-heading: Georgia, "Liberation Serif", serif; --font-size: 14px; }
html, body { margin: 0; height: 100%; overflow: hidden; background: #070b14; }
main { position: fixed; inset: 0; display: flex; }

.plain-view { position: absolute; inset: 0; overflow: hidden; }
canvas { display: block; width: 100%; height: 100%; touch-action: none; }
canvas.on-track { cursor: pointer; }
canvas.lifting { cursor: crosshair; }
.no-gpu { position: absolute; top: 45%; left: 50%; translate: -50%; }

/* Unzoomed, the chart is fitted into this. */
.clearing { position: absolute; inset: 75px 0; pointer-events: none; }

/* The words lie over the canvas, and let the pointer through to it. */
.board { position: relative; flex: 1; min-width: 0; overflow: clip; container-type: size; color: #a9b6cf; user-select: none; }
.board :is(p, h1, h2, ul) { margin: 0; }
.board b { color: #ffd9a0; font-weight: 600; font-variant-numeric: lining-nums tabular-nums; }
.board > :is(header, footer) { position: absolute; inset-inline: 0; display: flex; justify-content: space-between; gap: 0.5rem 2rem; padding: 1rem 1.5rem; pointer-events: none; text-shadow: 0 1px 4px #000; }
.board > header { top: 0; background: linear-gradient(#04070ecc, transparent); }
.board > footer { bottom: 0; flex-wrap: wrap; align-items: center; background: linear-gradient(transparent, #04070ecc); }
.toasts { --toasts-inset: auto 1.5rem 4.5rem auto; }

.heading h1 { font: 600 0.7rem/1.4 var(--font-sans); letter-spacing: 0.2em; text-transform: uppercase; color: #e09a4c; }
.heading h2 { font: 400 1.75rem/1.2 var(--font-heading); color: #f4ead8; }
.heading button { margin: 0.5rem 0.5rem 0 0; pointer-events: auto; text-shadow: none; }
.advice { max-width: 36rem; color: #bcc8de; }
.unfit { color: #ff9aa0; font-weight: 600; }

.bill { flex: none; align-self: start; text-align: right; background: #050912a0; box-shadow: 0 0 1.5rem 1.5rem #050912a0; }
.needed b { font: 400 2.3rem/1.1 var(--font-heading); font-variant-numeric: lining-nums; }
.needed.overdrawn b { color: #ff6b74; }
.targets { display: flex; justify-content: end; gap: 0.9rem; padding: 0; list-style: none; color: #7d8aa5; }
.earned, .best { color: #ffc861; }
.stock span { color: #7fe6c2; }

footer nav { display: flex; flex-wrap: wrap; gap: 0.15rem; pointer-events: auto; text-shadow: none; }
footer nav button { padding-inline: 0.6rem; color: #c5d0e6; }
footer nav button[aria-pressed="true"] { color: #ffc861; background: #ffc86124; }
.help ul { padding-left: 1.2rem; list-style: disc; }
dialog, .toast { background: #101727; }
dialog p { color: #bcc8de; }
dialog h2 { font: 400 1.5rem/1.2 var(--font-heading); outline: none; }
.chart-number { display: grid; grid-template-columns: minmax(0, 1fr) auto; gap: 0.5rem; }
.chart-number button { align-self: end; }
.chart-number p { grid-column: 1 / -1; margin: 0; }
.charts { display: grid; gap: 0.25rem; }
.charts button { display: flex; justify-content: space-between; height: auto; padding: 0.5rem 0.75rem; text-align: left; background: #1a2438; }
.charts button:hover { background: #24314c; }
.charts button[aria-current="true"] { box-shadow: inset 3px 0 #e09a4c; }
.charts small { display: block; color: #93a0ba; }

.signs { position: absolute; inset: 0; pointer-events: none; }
.sign { position: absolute; translate: -50% -50%; text-align: center; width: max-content; font-size: 0.875rem; line-height: 1.1; text-shadow: 0 0 3px #000, 0 0 8px #000; }
.sign small { display: block; font-size: 0.68rem; line-height: 1.2; color: #b9c2d6; }
.sign .impossible b { color: #ff6b74; }
.sign .light-name b { font: italic 400 1rem/1.1 var(--font-heading); color: #e8eefc; }
.depot-name { font-weight: 600; font-size: 0.75rem; color: #7fe6c2; }
.cramped small { display: none; }
.cramped .sign, .cramped .sign b { font-size: 0.65rem; }

/* The keyboard's cursor shows only while it has the focus. */
.cursor { position: absolute; translate: -50% -50%; width: 6px; height: 6px; border-radius: 50%; background: #fff; opacity: 0; pointer-events: none; }
.cursor:focus { opacity: 1; outline: 2px solid #ffc861; outline-offset: 3px; }
.cursor small { position: absolute; top: 1.2rem; left: 50%; translate: -50%; width: 6.5rem; text-align: center; font-size: 0.68rem; line-height: 1.2; color: #f4ead8; text-shadow: 0 0 3px #000, 0 0 8px #000; }

/* On a small board, the clearing leaves room for the most that the words can take: three lines of
   notices, and both offers. So the chart stays put whatever they say. */
@container (width < 44rem) or (height < 30rem) {
  .clearing { top: min(7.9rem, 45%); bottom: min(4.1rem, 20%); }
  .board > :is(header, footer) { gap: 0 0.5rem; padding: 0.25rem 0.5rem; font-size: 0.72rem; line-height: 1.25; }
  .board > header { display: grid; grid-template: "name needed needed" "targets targets stock" "notices notices notices" "offers offers offers" / auto 1fr auto; align-items: baseline; }
  .board > footer { flex-flow: column; padding-block: 0; }
  .heading, .bill { display: contents; }
  .heading h1, .unfit + .unfit + .advice, footer nav span { display: none; }
  .heading h2 { grid-area: name; font-size: 1.2rem; white-space: nowrap; }
  .notices { grid-area: notices; margin-top: 0.125rem; }
  .offers { grid-area: offers; display: flex; }
  .heading button { margin-top: 0.125rem; height: 1.75rem; min-height: 0; }
  .needed { grid-area: needed; }
  .needed b { font-size: 1.3rem; }
  .targets { grid-area: targets; justify-content: start; gap: 0.4rem; min-width: max-content; }
  .stock { grid-area: stock; }
  .targets, .stock, .ledger { font-size: 0.66rem; }
}

@container (36rem <= width < 44rem) or ((width >= 36rem) and (height < 30rem)) {
  .clearing { top: min(5.5rem, 45%); bottom: min(3.4rem, 20%); }
  .board > header { grid-template: "name offers needed" 1.9rem "notices notices targets" auto "notices notices stock" 1fr / auto 1fr auto; column-gap: 1rem; }
  .board > footer { flex-flow: row; }
  .targets { justify-content: end; }
}

.reckoning { box-sizing: border-box; flex: none; width: 440px; display: flex; flex-direction: column; gap: 0.9rem; padding: 1.25rem; overflow-y: auto; color: #a9b6cf; background: #0a0f1b; border-left: 1px solid #1c2538; }
.reckoning > * { flex: none; margin: 0; }
.reckoning h2 { font: 400 1.4rem/1.2 var(--font-heading); color: #f4ead8; }
.reckoning :is(tr, th, td) { background: none; }
.reckoning :is(th, td) { height: auto; padding: 0.4rem 0.35rem; font-size: 0.8rem; white-space: normal; }
.reckoning :is(th, td) * { white-space: inherit; }
.reckoning td:is(:nth-child(5), :last-child) { color: #ffd9a0; }
.opinion { color: #8fc0ff; }

@media (width < 56rem) {
  main { flex-direction: column; }
  .reckoning { width: auto; height: 38%; border-left: none; }
}

/* A phone on its side has no height to spare, so the sum goes beside the plain. */
@media (40rem <= width < 56rem) and (height < 30rem) {
  main { flex-direction: row; }
  .reckoning { width: 19.5rem; height: auto; }
}

@media (width < 28rem) or ((width < 56rem) and (height < 30rem)) {
  .reckoning { padding-inline: 0.75rem; }
  .reckoning :is(th, td) { padding-inline: 0.2rem; font-size: 0.72rem; }
}
