/* The day strips */

.office { margin-bottom: 0.45rem }

.office header {
  display: flex;
  flex-wrap: wrap;
  align-items: baseline;
  gap: 0 0.6rem;
  margin-bottom: 0.3rem;
  font-size: 0.9375rem;
}

.office label {
  display: flex;
  align-items: center;
  align-self: center;
  gap: 0.45rem;
  font-size: inherit;
  font-weight: 700;
}

.office input { margin: 0 }
.office input:not(:checked) { background: none }

.office .line-button {
  margin-left: -0.35rem;
  min-width: 1.15rem;
  color: var(--muted-foreground);
  background: rgb(255 255 255 / 0.07);
}

.office small { font-size: 0.6875rem; color: var(--muted-foreground) }

.office .day-gap {
  padding: 0.05rem 0.5rem;
  border-radius: 1rem;
  color: inherit;
  background: rgb(255 255 255 / 0.12);
}

.reading { margin-left: auto; font-weight: 600; font-variant-numeric: tabular-nums; text-align: right }

/* Each part goes to the next row whole, and only wraps if it's wider than a row. */
.reading :is(span, small) { display: inline-block }
.reading small { font-size: 0.8125rem; font-weight: 400 }

/* The names and hours take the top of a strip, and the markers have a lane below those words. */
.strip {
  --names: 1.2rem;
  --words: calc(var(--names) + 1.35rem);
  --lane: 1.25rem;
  --ticks: 0.95rem;
  position: relative;
  height: calc(var(--words) + var(--lane) + var(--ticks));
  overflow-x: clip;
  font-size: 0.6875rem;
  white-space: nowrap;
  user-select: none;
  cursor: crosshair;
  touch-action: pan-y;
}

.strip > * { position: absolute; top: 0; bottom: var(--ticks); pointer-events: none }

.day, .open { container-type: inline-size; overflow: hidden }

.day {
  border-radius: 0.35rem;
  background: var(--shade);
  box-shadow: inset 1px 0 var(--sea), inset -1px 0 var(--sea);
}

.shade-0 { --shade: #1b4b6b }
.shade-1 { --shade: #353f6e }
.shade-2 { --shade: #175058 }

.day.holiday {
  background: repeating-linear-gradient(-45deg, transparent 0 5px, rgb(0 0 0 / 0.28) 5px 10px), var(--shade);
}

.day-name, .holiday-name {
  display: block;
  padding: 0.15rem 0 0.15rem min(0.35rem, 10cqw);
  line-height: 0.85rem;
}

.day-name { font-weight: 600 }
.holiday-name { overflow: hidden; text-overflow: ellipsis; font-style: italic }

/* A week's days are narrow, so each date goes under its weekday. */
.strip:has(.day-date) { --names: 2.05rem }
.day-date { display: block; font-size: min(1em, 24cqw); font-weight: 400 }

.strip .open {
  top: calc(var(--names) + 0.1rem);
  bottom: calc(var(--ticks) + 0.55rem);
  border-radius: 0.2rem;
  font-size: 0.625rem;
  line-height: 1.05rem;
  text-align: center;
  color: var(--sea);
  background: var(--place);
}

/* A label gives way, a part at a time, as its box gets too narrow for it. */
@container (width < 5.5rem) { .day-number { display: none } }
@container (width < 4.25rem) { .weekday-ending { display: none } }
@container (width < 3.6rem) { .open span { display: none } }
@container (width < 1.9rem) { .day-name, .holiday-name { display: none } }

.pin-label { position: absolute; top: 100%; font-size: 0.625rem; line-height: var(--ticks) }
.tick { color: var(--muted-foreground) }
.change { z-index: 1; border-left: 1px solid var(--flag) }

.change .pin-label {
  padding: 0 0.5rem;
  border-radius: 1rem;
  color: var(--sea);
  background: var(--flag);
}

.strip .shared {
  top: auto;
  height: 0.4rem;
  border-radius: 0.2rem;
  background: var(--gold);
  box-shadow: 0 0 0.6rem rgb(255 209 102 / 0.55);
}

/* This turns the counted part of a bar white, and leaves the bar's hours readable. */
.strip .counted {
  top: calc(var(--names) + 0.1rem);
  bottom: calc(var(--ticks) + 0.55rem);
  min-width: 2px;
  backdrop-filter: grayscale(1) brightness(1.6);
}

.strip :is(.mark, .now, .change) { top: var(--words) }
.now, .key-now::before { border-left: 2px dotted var(--muted-foreground) }

/* The key draws its mark with these rules too. */
.chart .mark {
  z-index: 2;
  min-width: 3px;
  border-radius: 2px;
  outline: 2px solid #fff;
  box-shadow: inset 0 0 0 1px var(--sea);
}

.chart .point {
  min-width: 0;
  margin-left: -1px;
  border-left: 2px solid;
  outline: 1px solid var(--sea);
  color: #fff;
}

.chart .point::before {
  content: "";
  position: absolute;
  top: -2px;
  left: -5px;
  width: 8px;
  height: 8px;
  border-radius: 50%;
  background: currentcolor;
  box-shadow: 0 0 0 1px var(--sea);
}

.chart .doubtful { border-left-style: dashed; outline: 0; color: var(--flag) }

.probe { z-index: 3; border-left: 1px solid #fff }

.probe .pin-label {
  padding: 0 0.5rem;
  border-radius: 1rem;
  font-weight: 700;
  color: var(--sea);
  background: #fff;
}

.controls { --gap: 0.5rem }
.controls .segmented { background: rgb(255 255 255 / 0.08) }
.controls button { min-height: 1.6rem; padding-block: 0; font-size: 0.75rem }
.controls [aria-pressed="true"] { color: #fff; background: rgb(255 255 255 / 0.18) }

.chart footer {
  display: flex;
  flex-wrap: wrap;
  align-items: center;
  justify-content: space-between;
  gap: 0.5rem 1rem;
}

.legend {
  display: flex;
  flex-wrap: wrap;
  gap: 0.2rem 0.9rem;
  margin: 0;
  padding: 0;
  list-style: none;
  font-size: 0.75rem;
  color: var(--muted-foreground);
}

.legend li { display: flex; align-items: center; gap: 0.35rem; margin: 0 }
.legend li:not(.key-mark)::before { content: ""; height: 0.8rem }
.legend .mark { position: relative; width: 0.85rem; height: 0.6rem; margin: 0 2px }
.legend .point { width: 0; height: 0.9rem; margin: 0 3px }

.key-open::before {
  width: 1rem;
  border-radius: 2px;
  background: linear-gradient(90deg, #5ed6c4, #8fb8ff, #ff9ec7);
}

.key-counted::before { width: 1rem; border-radius: 2px; background: #fff }

.legend li.key-shared::before {
  width: 1rem;
  height: 0.4rem;
  border-radius: 0.2rem;
  background: var(--gold);
}

.overlap { font-size: 0.8125rem }
.overlap p { margin-top: 0.4rem }
.overlap ul { display: grid; grid-template-columns: auto 1fr; margin: 0.3rem 0 0; padding: 0 }

.overlap li {
  display: grid;
  grid-column: 1 / -1;
  grid-template-columns: subgrid;
  gap: 1rem;
  margin: 0;
  padding: 0.2rem 0;
}

.overlap li + li { border-top: 1px solid rgb(255 255 255 / 0.08) }

.overlap li div {
  display: grid;
  grid-template-columns: repeat(auto-fill, minmax(min(15rem, 100%), 1fr));
}

.overlap strong { color: var(--gold) }
