/* The paper */

.paper {
  --gutter: 3.25rem;
  container-type: inline-size;
  min-height: 100dvh;
  padding-bottom: 3rem;
  background: linear-gradient(var(--margin-line) 0 0) calc(var(--gutter) - 0.7rem) 0 / 1px 100% no-repeat;
}

.masthead, .paper section > header {
  display: flex;
  flex-wrap: wrap;
  align-items: center;
  gap: 0.25rem 0.75rem;
  padding: 0.9rem 1rem 0.4rem var(--gutter);
}

@media (width < 36rem) {
  .paper { --gutter: 2.25rem }
  .paper section > header p { order: 1; width: 100% }
  .office .reading { width: 100%; margin-left: 0 }
}

.paper header p { margin: 0; color: var(--muted-foreground); font-size: 0.8125rem }
.paper h2 { font: 700 1.25rem / 1 var(--font-heading) }
.masthead h1 { font-size: 1.75rem; line-height: 1.1 }
.masthead hgroup { margin-right: auto }

/* A pad's textarea and its colored copy have to share a font and a width, to wrap alike. */

.pad {
  --beside: 1rem;
  position: relative;
  font: var(--type-size) / var(--line) var(--font-typed);
  font-variant-ligatures: none;
}

.pad textarea {
  position: absolute;
  z-index: 1;
  inset: 0 auto auto var(--gutter);
  width: calc(100% - var(--gutter) - var(--beside));
  min-width: 0;
  height: 100%;
  min-height: 0;
  max-height: none;
  padding: 0;
  border: 0;
  border-radius: 0;
  outline: 0;
  box-shadow: none;
  overflow: hidden;
  resize: none;
  field-sizing: fixed;
  font: inherit;
  letter-spacing: inherit;
  color: transparent;
  caret-color: var(--foreground);
  background: none;
}

.pad textarea::selection { color: transparent; background: rgb(15 109 140 / 0.25) }
.pad:has(textarea:focus) { box-shadow: inset 3px 0 var(--primary) }

.pad-line { position: relative; min-height: var(--line); padding: 0 var(--beside) 0 var(--gutter) }

.ink { display: block; white-space: pre-wrap; overflow-wrap: break-word }
.ink-place { color: var(--place) }
.ink-value { color: light-dark(#82500a, #e9c583) }
.ink-remark { color: var(--muted-foreground) }

/* The offices */

.rules .pad { --type-size: 0.8125rem; --line: 1.3125rem }

.add-office { margin-left: auto }
.add-office input { width: 9.5rem; min-height: 1.9rem; padding-block: 0; font-size: 0.8125rem }

.line-number {
  position: absolute;
  inset: 0 auto auto 0;
  width: calc(var(--gutter) - 1.15rem);
  text-align: right;
  font-size: 0.6875rem;
  color: var(--muted-foreground);
}

.line-number.used { color: var(--foreground); font-weight: 700 }
.pad-line:has(.used, [aria-current="true"]) { background: var(--highlighter) }

.line-number.faulty { color: var(--flag); font-weight: 700 }

.pad-line:has(.faulty) .ink {
  text-decoration: underline wavy var(--flag) 1px;
  text-underline-offset: 3px;
}

.problems {
  margin: 0;
  padding: 0 1rem 0 var(--gutter);
  list-style: none;
  font-size: 0.8125rem;
  color: var(--flag);
}

.problems li { margin-top: 0.35rem }

/* The questions */

.questions header button { margin-left: auto }
.questions .pad { --type-size: 0.8125rem; --line: 1.875rem; --beside: 14.5rem }
.questions .pad-line { box-shadow: inset 0 1px var(--ruling) }

/* A textarea spaces all its rows alike, so a bracket joins those of a question that wraps. It runs
   from the middle of the first row to that of the last, and so has no height beside a single one. */
.questions .pad-line::after {
  content: "";
  position: absolute;
  inset: calc(var(--line) / 2) auto calc(var(--line) / 2) calc(var(--gutter) - 1.35rem);
  width: 1rem;
  border-radius: 0.4rem 0 0 0.4rem;
  box-shadow: inset 0 0 0 2px var(--muted-foreground);
  clip-path: inset(0 3px 0 0);
}

.questions .pad-line:last-child .ink:empty::before {
  content: "Type a question…";
  color: var(--muted-foreground);
}

.reply {
  position: absolute;
  inset: 0 0 auto auto;
  display: flex;
  flex-direction: column;
  align-items: end;
  justify-content: center;
  gap: 0;
  width: var(--beside);
  height: 100%;
  min-height: 0;
  padding: 0 1rem 0 0.25rem;
  border-radius: 0;
  font: 0.8125rem / 1 var(--font-sans);
  text-align: right;
  cursor: pointer;
  outline-offset: -2px;
}

.reply > * { min-width: 0; max-width: 100%; overflow-x: clip; text-overflow: ellipsis; white-space: nowrap }
.reply small { font-size: 0.6875rem }
.reply:hover strong { text-decoration: underline }

.reply .refusal {
  display: -webkit-box;
  -webkit-box-orient: vertical;
  -webkit-line-clamp: 2;
  overflow: hidden;
  line-height: 1.2;
  white-space: normal;
  color: var(--muted-foreground);
}

/* An answer that's too long for one row is laid out as any is on narrow paper. */
.reply:has(.two-rows) {
  display: grid;
  grid-template: auto auto / minmax(0, 1fr) auto;
  place-content: center end;
}

.reply .two-rows { display: grid; grid-area: 1 / 1 / -1 / -1; grid-template: subgrid / subgrid }
.two-rows span:first-child { grid-column: 1 / -1 }
.two-rows + .ink-place { grid-area: 2 / 2; max-width: 7rem; padding-left: 0.4em }

.flag { color: var(--flag) }

.flag svg {
  display: inline;
  width: 0.9em;
  height: 0.9em;
  margin-right: 0.35em;
  vertical-align: -0.08em;
}

/* On narrow paper, both columns wrap. An answer can't go under its question, since a textarea would
   leave the same room under every row of one that wraps. */
@container (width < 40rem) {
  .questions .pad {
    --type-size: 0.875rem;
    --beside: clamp(10rem, 42cqw, 14.5rem);
    font-family: var(--font-sans);
    font-kerning: none;
  }

  /* The day has the first row, and the time shares the second with the place. */
  .reply {
    display: grid;
    grid-template: auto auto / minmax(0, 1fr) auto;
    place-content: center end;
    padding-right: 0.5rem;
    font-size: 0.75rem;
    line-height: 0.825rem;
  }

  .reply > * { grid-area: 1 / 1 / -1 / -1 }
  .reply strong { display: grid; grid-template: subgrid / subgrid }
  .reply span { overflow-x: clip; min-width: 0; text-overflow: ellipsis }
  .reply span:first-child { grid-column: 1 / -1 }
  .reply .ink-place { grid-area: 2 / 2; max-width: 7rem; padding-left: 0.4em }
}
