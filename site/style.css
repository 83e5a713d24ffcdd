@import "stet/look";
@palette { color: #e0b04e; gray: warm }

:root {
  --chalk: #f2efe2;
  --timber: #2b1d14;
  --alarm: #ff8a80;
  --font-heading: "Iowan Old Style", Palatino, Georgia, serif;
  --font-size: 14px;
}

/* scene/paint.stet has the same colors. */
.bin-twos { --bin: #ff7a6b }
.bin-threes { --bin: #ffa94d }
.bin-fives { --bin: #ffe066 }
.bin-sevens { --bin: #9be564 }
.bin-small { --bin: #4fd8c4 }
.bin-middling { --bin: #62b6ff }
.bin-large { --bin: #b79bff }
.bin-giant { --bin: #ff8fd0 }

body { margin: 0; background: var(--timber) }

.classroom {
  display: grid;
  grid-template: "bar bar" auto "hint panel" auto "stage panel" minmax(0, 1fr) "bins panel" auto / minmax(0, 1fr) 290px;
  height: 100dvh;
  color: var(--chalk);
  background: var(--timber);
}

.bar { grid-area: bar; display: flex; flex-wrap: wrap; align-items: center; gap: 8px 16px; padding: 8px 14px }
.bar h1 { margin: 0 auto 0 0; font-size: 1.4rem; color: #f0c873 }

.bar .row { --gap: 0 }

/* Where a group is too wide for the bar, its buttons give up some of their padding. */
.bar .segmented { max-width: 100% }
.bar .segmented button { flex: auto; min-width: 0 }

.hint { grid-area: hint; display: flex; align-items: center; gap: 10px; min-height: 30px; padding: 0 14px; background: #17302b }
.hint p { margin: 0; font-style: italic; color: #d5dccb }
.hint select { flex: none; width: auto; height: 26px; min-height: 0; padding-block: 0 }

.stage { grid-area: stage; position: relative; background: #21423b }
.stage canvas { position: absolute; inset: 0; width: 100%; height: 100%; touch-action: none }
.stage .with-press, .stage .with-erase { cursor: crosshair }
.stage .with-move { cursor: move }
.stage .zoom-corner { position: absolute; top: 0; left: 0; width: 124px; height: 48px }
.stage .no-gpu { position: absolute; inset: 45% 1rem auto; text-align: center }

.bin-counts { grid-area: bins; display: grid; grid-template-columns: repeat(8, minmax(0, 1fr)); margin: 0; padding: 5px 0 7px; border-top: 3px solid #6b4527 }
.bin-counts div { display: flex; flex-wrap: wrap; justify-content: center; align-items: baseline; gap: 0 8px }
.bin-counts dt { color: var(--bin); font-weight: 700; white-space: nowrap }
.bin-counts dd { margin: 0; font-variant-numeric: tabular-nums; opacity: 0.8 }

.panel { grid-area: panel; display: flex; flex-direction: column; gap: 14px; padding: 4px 14px 14px; overflow-y: auto }
.panel section { display: grid; grid-template-columns: minmax(0, 1fr); gap: 8px; padding-top: 10px; border-top: 1px solid #ffffff1f }
.panel h2 { margin: 0; font-size: 1.05rem; color: #f0c873 }
.panel p { margin: 0 }

.figures { display: grid; gap: 2px; margin: 0 }
.figures div { display: flex; justify-content: space-between }
.figures dt { color: inherit; font-size: inherit; opacity: 0.8 }
.figures dd { margin: 0; font-weight: 700; font-variant-numeric: tabular-nums }

.shortage { min-height: 2.6rem; display: flex; align-items: center; justify-content: space-between; gap: 8px }
.shortage.wanting { color: var(--alarm); font-weight: 600 }

.equations { margin: 0; padding: 8px 10px; min-height: calc(6lh + 16px); border-radius: 6px; list-style: none; background: #1c3a33 }
.equations li { margin: 0 }
.equation { font-variant-numeric: tabular-nums }
.equation sup { line-height: 0 }
.equation b { color: var(--bin) }

.request { display: flex; flex-direction: row; gap: 6px }
.request input { flex: 1; min-width: 0 }
.sum { font-size: 1.15rem; font-weight: 600 }
/* While it's empty, it takes back the gap that it would add. */
.panel .answer:empty { margin-top: -8px }
.doing { min-height: 2lh }

.tests { display: flex; flex-wrap: wrap; gap: 3px; margin: 0; padding: 0; list-style: none; font-size: 11px }
.tests li { min-width: 25px; margin: 0; border: 1px solid var(--bin); border-radius: 9px; text-align: center; color: var(--bin) }
.tests .missing { border: 1px dashed var(--alarm); color: var(--alarm) }
.tests .failed { border: 1px solid transparent; background: var(--bin); color: #2a1d16 }
.tests .next { outline: 2px solid var(--chalk); font-weight: 700 }

.basket { display: grid; grid-template-columns: minmax(0, 1fr) auto; gap: 6px }
.basket > :not(select, button), .basket select:has(+ textarea) { grid-column: 1 / -1 }
.basket select { padding-inline: 8px 28px }
.basket button { padding-inline: 8px }
.basket textarea { min-height: 3lh; max-height: 8lh }
.basket .danger { overflow-wrap: anywhere }
.bests { display: grid; gap: 6px; margin: 0; padding: 0; list-style: none }
.bests li { display: flex; flex-wrap: wrap; justify-content: space-between; align-items: baseline; margin: 0 }
.bests span { width: 100%; opacity: 0.8 }
.trial, .inspector { outline: none }
.trial progress { width: 100% }
.verdict { font-weight: 600 }
.scores, .fates { border-radius: 6px }
.scores td { text-wrap: balance }
.panel :is(th, td) { height: auto; padding: 3px 8px; background: #1c3a33; white-space: normal; font-size: 13px; font-variant-numeric: tabular-nums }
.test-counts { columns: 2; margin: 0; padding: 0; list-style: none; font-size: 12px }
.test-counts li { margin: 0 }
.panel .buried { color: var(--alarm); font-size: 12px; white-space: nowrap }

.help { width: 36rem }
.help h2 { outline: none }

@media (max-width: 1150px) {
  .bar { gap: 6px; padding: 6px 10px }
  .bar h1 { font-size: 1.05rem }
  .bin-counts { font-size: 11px }
  .bin-counts div { flex-direction: column; align-items: center; line-height: 1.2 }
}

@media (max-width: 800px) {
  .classroom { grid-template: "bar" auto "hint" auto "stage" min(62dvh, 105vw) "bins" auto "panel" auto / minmax(0, 1fr); height: auto }
  .bar h1 { order: -2; font-size: 1rem }
  .bar .extras { order: -1 }
  .bin-counts dt { font-size: 11px }
  .hint { min-height: 46px }
  .bin-counts { font-size: 10px }
}

@media (max-width: 340px) {
  .bar .segmented button { padding-inline: 7px }
}
