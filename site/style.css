@import "stet/look";

@palette { color: #0f6d8c; gray: warm }

:root {
  --font-heading: "Iowan Old Style", "Palatino Linotype", Palatino, Georgia, "Liberation Serif", serif;
  --font-typed: ui-monospace, "SF Mono", Menlo, Consolas, "Liberation Mono", monospace;
  --paper: light-dark(#fbf7ee, #1c1b19);
  --ruling: light-dark(#e8e0cf, #32302b);
  --margin-line: light-dark(#e9a99d, #6b3a33);
  --highlighter: light-dark(rgb(255 209 102 / 0.32), rgb(255 209 102 / 0.15));
  --gold: #ffd166;
  --flag: light-dark(#b3361c, #ff9d85);
}

.place-0 { --place: light-dark(#0a6f66, #5ed6c4) }
.place-1 { --place: light-dark(#2a5bc0, #8fb8ff) }
.place-2 { --place: light-dark(#ad2c6b, #ff9ec7) }
.place-3 { --place: light-dark(#41700e, #a9d977) }
.place-4 { --place: light-dark(#7040bd, #c7a8ff) }
.place-5 { --place: light-dark(#0b6a94, #7bd8f7) }

body { background: var(--paper) }

@media screen and (width >= 62rem) {
  .desk { display: grid; grid-template-columns: minmax(0, min(51%, 44rem)) minmax(0, 1fr) }
  .desk .back { display: none }
  .desk .panel { position: sticky; top: 0; height: 100dvh; overflow-y: auto }
}

/* The paper */

.paper {
  --gutter: 3.25rem;
  container-type: inline-size;
  min-height: 100dvh;
  padding-bottom: 3rem;
  background: linear-gradient(var(--margin-line) 0 0) calc(var(--gutter) - 0.7rem) 0 / 1px 100% no-repeat;
}

.masthead, .paper section > header {
  display: flex;
  flex-wrap: wrap;
  align-items: center;
  gap: 0.25rem 0.75rem;
  padding: 0.9rem 1rem 0.4rem var(--gutter);
}

@media (width < 36rem) {
  .paper { --gutter: 2.25rem }
  .paper section > header p { order: 1; width: 100% }
  .office .reading { width: 100%; margin-left: 0 }
}

.paper header p { margin: 0; color: var(--muted-foreground); font-size: 0.8125rem }
.paper h2 { font: 700 1.25rem / 1 var(--font-heading) }
.masthead h1 { font-size: 1.75rem; line-height: 1.1 }
.masthead hgroup { margin-right: auto }

/* A pad's textarea and its colored copy have to share a font and a width, to wrap alike. */

.pad {
  --beside: 1rem;
  position: relative;
  font: var(--type-size) / var(--line) var(--font-typed);
  font-variant-ligatures: none;
}

.pad textarea {
  position: absolute;
  z-index: 1;
  inset: 0 auto auto var(--gutter);
  width: calc(100% - var(--gutter) - var(--beside));
  height: 100%;
  min-height: 0;
  max-height: none;
  padding: 0;
  border: 0;
  border-radius: 0;
  outline: 0;
  box-shadow: none;
  overflow: hidden;
  resize: none;
  field-sizing: fixed;
  font: inherit;
  letter-spacing: inherit;
  color: transparent;
  caret-color: var(--foreground);
  background: none;
}

.pad textarea::selection { color: transparent; background: rgb(15 109 140 / 0.25) }
.pad:has(textarea:focus) { box-shadow: inset 3px 0 var(--primary) }

.pad-line { position: relative; min-height: var(--line); padding: 0 var(--beside) 0 var(--gutter) }

.ink { display: block; white-space: pre-wrap; overflow-wrap: break-word }
.ink-place { color: var(--place) }
.ink-value { color: light-dark(#82500a, #e9c583) }
.ink-remark { color: var(--muted-foreground) }

/* The offices */

.rules .pad { --type-size: 0.8125rem; --line: 1.3125rem }

.add-office { margin-left: auto }
.add-office input { width: 9.5rem; min-height: 1.9rem; padding-block: 0; font-size: 0.8125rem }

.line-number {
  position: absolute;
  inset: 0 auto auto 0;
  width: calc(var(--gutter) - 1.15rem);
  text-align: right;
  font-size: 0.6875rem;
  color: var(--muted-foreground);
}

.line-number.used { color: var(--foreground); font-weight: 700 }
.pad-line:has(.used, [aria-current="true"]) { background: var(--highlighter) }

.line-number.faulty { color: var(--flag); font-weight: 700 }
.pad-line:has(.faulty) .ink { text-decoration: underline wavy var(--flag) 1px; text-underline-offset: 3px }

.problems { margin: 0; padding: 0 1rem 0 var(--gutter); list-style: none; font-size: 0.8125rem; color: var(--flag) }
.problems li { margin-top: 0.35rem }

/* The questions */

.questions header button { margin-left: auto }
.questions .pad { --type-size: 0.8125rem; --line: 2.5rem; --beside: 14.5rem }
.questions .pad-line { box-shadow: inset 0 1px var(--ruling) }
.questions .pad-line:last-child .ink:empty::before { content: "Type a question…"; color: var(--muted-foreground) }

.reply {
  position: absolute;
  inset: 0 0 auto auto;
  display: flex;
  flex-direction: column;
  align-items: end;
  justify-content: center;
  gap: 0;
  width: var(--beside);
  height: var(--line);
  padding: 0 1rem 0 0.25rem;
  border-radius: 0;
  font: 0.8125rem / 1.2 var(--font-sans);
  text-align: right;
  cursor: pointer;
  outline-offset: -2px;
}

.reply > * { max-width: 100%; overflow: hidden; text-overflow: ellipsis; white-space: nowrap }
.reply small { font-size: 0.6875rem }
.reply:hover strong { text-decoration: underline }
.reply .refusal { display: -webkit-box; -webkit-box-orient: vertical; -webkit-line-clamp: 2; white-space: normal; color: var(--muted-foreground) }

.flag { color: var(--flag) }
.flag svg { display: inline; width: 0.9em; height: 0.9em; margin-right: 0.35em; vertical-align: -0.08em }

/* Where there's no room beside a question, its answer goes in the space between the lines. */
@container (width < 40rem) {
  .questions .pad {
    --type-size: 0.9375rem;
    --line: 3.25rem;
    --beside: 0.5rem;
    font-family: var(--font-sans);
    font-kerning: none;
    isolation: isolate;
  }

  .questions .pad .pad-line { box-shadow: none; background: none }

  .questions .pad-line::before {
    content: "";
    position: absolute;
    z-index: -1;
    inset: 0.65rem 0 -0.65rem;
    border-top: 1px solid var(--ruling);
  }

  .questions .pad-line:has([aria-current="true"])::before { background: var(--highlighter) }

  .reply {
    z-index: 2;
    inset: auto 0 -0.5rem 0;
    flex-direction: row;
    align-items: center;
    justify-content: start;
    gap: 0.5rem;
    width: auto;
    height: 1.5rem;
    padding-left: var(--gutter);
    text-align: left;
  }

  .reply .refusal { -webkit-line-clamp: 1 }
}

/* The chosen answer */

.panel {
  --sea: #0b2233;
  --muted-foreground: #9fb6c6;
  position: relative;
  display: flex;
  flex-direction: column;
  gap: 1.1rem;
  padding: 1.25rem clamp(1rem, 2.5vw, 2.25rem) 2rem;
  outline: 0;
  color: #eef5f9;
  background: linear-gradient(#0e2f45, var(--sea) 22rem);
  print-color-adjust: exact;
}

.panel hgroup { overflow-wrap: anywhere }
.panel h2 { margin-top: 0.3rem; font: 700 clamp(1.6rem, 2.5vw, 2.25rem) / 1.15 var(--font-heading) }
.panel h2 small { display: inline-block; font-size: 0.56em; font-weight: 400; letter-spacing: 0 }
.panel h3 { font-size: 0.6875rem; letter-spacing: 0.08em; text-transform: uppercase; color: var(--muted-foreground) }
.panel .back { align-self: start; margin: -0.35rem 0 -0.6rem -0.6rem }
.panel .copy { position: absolute; top: 0.9rem; right: clamp(0.4rem, 2vw, 1.6rem) }
.panel .asked { padding-right: 5rem; font: 0.8125rem / 1.4 var(--font-typed) }
.panel .verdict { margin-top: 0.4rem; font-size: 0.9375rem; color: inherit }

.choices button { color: var(--sea); background: var(--flag) }

.working ol { margin: 0.4rem 0 0; padding-left: 1.3rem; font-size: 0.875rem }
.working li { margin: 0.2rem 0 }
.working li::marker { color: var(--muted-foreground) }
.working .line-button { margin-left: 0.35rem }

.used-lines ul { margin: 0.5rem 0 0; padding: 0; list-style: none }
.used-lines li { display: flex; align-items: baseline; gap: 0.6rem; margin: 0.3rem 0; font: 0.8125rem / 1.4 var(--font-typed) }
.used-lines .ink { min-width: 0 }

.line-button {
  display: inline-block;
  flex: none;
  width: auto;
  min-width: 1.5rem;
  min-height: 0;
  padding: 0 0.25rem;
  border-radius: 0.25rem;
  font: 0.6875rem / 1.15rem var(--font-typed);
  text-align: center;
  color: var(--gold);
  background: rgb(255 209 102 / 0.14);
  cursor: pointer;
}

.line-button:hover { background: rgb(255 209 102 / 0.3) }

/* The day strips */

.office { margin-bottom: 0.45rem }
.office header { display: flex; flex-wrap: wrap; align-items: baseline; gap: 0 0.6rem; margin-bottom: 0.3rem; font-size: 0.9375rem }
.office label { display: flex; align-items: center; align-self: center; gap: 0.45rem; font-size: inherit; font-weight: 700 }
.office input { margin: 0 }
.office input:not(:checked) { background: none }
.office .line-button { margin-left: -0.35rem; min-width: 1.15rem; color: var(--muted-foreground); background: rgb(255 255 255 / 0.07) }
.office small { font-size: 0.6875rem; color: var(--muted-foreground) }
.office .day-gap { padding: 0.05rem 0.5rem; border-radius: 1rem; color: inherit; background: rgb(255 255 255 / 0.12) }
.reading { margin-left: auto; font-weight: 600; font-variant-numeric: tabular-nums }

.strip {
  --names: 1.2rem;
  --ticks: 0.95rem;
  position: relative;
  height: 4rem;
  overflow-x: clip;
  font-size: 0.6875rem;
  white-space: nowrap;
  user-select: none;
  cursor: crosshair;
  touch-action: pan-y;
}

.strip > * { position: absolute; top: 0; bottom: var(--ticks); pointer-events: none }

.day, .open { container-type: inline-size; overflow: hidden }
.day { border-radius: 0.35rem; background: var(--shade); box-shadow: inset 1px 0 var(--sea), inset -1px 0 var(--sea) }
.shade-0 { --shade: #1b4b6b }
.shade-1 { --shade: #353f6e }
.shade-2 { --shade: #175058 }
.day.holiday { background: repeating-linear-gradient(-45deg, transparent 0 5px, rgb(0 0 0 / 0.28) 5px 10px), var(--shade) }

.day-name, .holiday-name { display: block; padding-left: 0.35rem; line-height: var(--names) }
.day-name { font-weight: 600 }
.holiday-name { overflow: hidden; text-overflow: ellipsis; font-style: italic }

.strip .open {
  top: calc(var(--names) + 0.1rem);
  bottom: calc(var(--ticks) + 0.55rem);
  border-radius: 0.2rem;
  font-size: 0.625rem;
  line-height: 1.2rem;
  text-align: center;
  color: var(--sea);
  background: var(--place);
}

.open span { position: relative; z-index: 1; background: var(--place) }

/* A label gives way, a part at a time, as its box gets too narrow for it. */
@container (width < 5.5rem) { .day-number { display: none } }
@container (width < 4.25rem) { .weekday-ending { display: none } }
@container (width < 3.6rem) { .open span { display: none } }
@container (width < 1.9rem) { .day-name, .holiday-name { display: none } }

.pin-label { position: absolute; top: 100%; font-size: 0.625rem; line-height: var(--ticks) }
.tick { color: var(--muted-foreground) }
.change { z-index: 1; border-left: 1px solid var(--flag) }
.change .pin-label { padding: 0 0.5rem; border-radius: 1rem; color: var(--sea); background: var(--flag) }

.strip .shared { top: auto; height: 0.4rem; border-radius: 0.2rem; background: var(--gold); box-shadow: 0 0 0.6rem rgb(255 209 102 / 0.55) }
.now, .key-now::before { border-left: 2px dotted var(--muted-foreground) }

.strip .mark { z-index: 2; top: var(--names); min-width: 3px; border-radius: 2px; outline: 2px solid #fff }
.strip .point { z-index: 0; top: 0; min-width: 0; margin-left: -1px; border-left: 2px solid; outline: 1px solid var(--sea); color: #fff }
.strip .point::before { content: ""; position: absolute; top: -4px; left: -5px; width: 8px; height: 8px; border-radius: 50%; background: currentcolor }
.strip .doubtful { border-left-style: dashed; outline: 0; color: var(--flag) }

.probe { z-index: 3; border-left: 1px solid #fff }
.probe .pin-label { padding: 0 0.5rem; border-radius: 1rem; font-weight: 700; color: var(--sea); background: #fff }

.controls { --gap: 0.5rem }
.controls .segmented { background: rgb(255 255 255 / 0.08) }
.controls button { min-height: 1.6rem; padding-block: 0; font-size: 0.75rem }
.controls [aria-pressed="true"] { color: #fff; background: rgb(255 255 255 / 0.18) }

.chart footer { display: flex; flex-wrap: wrap; align-items: center; justify-content: space-between; gap: 0.5rem 1rem }
.legend { display: flex; gap: 0.9rem; margin: 0; padding: 0; list-style: none; font-size: 0.75rem; color: var(--muted-foreground) }
.legend li { display: flex; align-items: center; gap: 0.35rem; margin: 0 }
.legend li::before { content: ""; height: 0.8rem }
.key-mark::before { border-left: 2px solid #fff }
.key-open::before { width: 1rem; border-radius: 2px; background: linear-gradient(90deg, #5ed6c4, #8fb8ff, #ff9ec7) }
.legend .key-shared::before { width: 1rem; height: 0.4rem; border-radius: 0.2rem; background: var(--gold) }

.overlap { font-size: 0.8125rem }
.overlap p { margin-top: 0.4rem }
.overlap ul { display: grid; grid-template-columns: auto 1fr; margin: 0.3rem 0 0; padding: 0 }
.overlap li { display: grid; grid-column: 1 / -1; grid-template-columns: subgrid; gap: 1rem; margin: 0; padding: 0.2rem 0 }
.overlap li + li { border-top: 1px solid rgb(255 255 255 / 0.08) }
.overlap li div { display: grid; grid-template-columns: repeat(auto-fill, minmax(min(15rem, 100%), 1fr)) }
.overlap strong { color: var(--gold) }

/* The guide */

.guide { width: min(52rem, 100vw - 1.5rem); max-width: none }
.guide header { display: flex; align-items: center; justify-content: space-between }
.guide h3 { margin: 1rem 0 0.3rem }
.guide h3 small { font-weight: 400 }

.guide .example {
  display: grid;
  grid-template-columns: repeat(auto-fit, minmax(min(20rem, 100%), 1fr));
  gap: 0 1rem;
  align-items: baseline;
  width: 100%;
  margin: 0;
  padding: 0.35rem 0;
  border-top: 1px solid var(--ruling);
  border-radius: 0;
  text-align: left;
}

.guide button.example:hover { background: var(--highlighter); cursor: pointer }
.example .ink { font: 0.8125rem / 1.4 var(--font-typed); color: var(--foreground) }
