/* The chosen answer */

.panel {
  --sea: #0b2233;
  --muted-foreground: #9fb6c6;
  position: relative;
  display: flex;
  flex-direction: column;
  gap: 1.1rem;
  padding: 1.25rem clamp(1rem, 2.5vw, 2.25rem) 2rem;
  outline: 0;
  color: #eef5f9;
  background: linear-gradient(#0e2f45, var(--sea) 22rem);
  print-color-adjust: exact;
}

.panel hgroup { overflow-wrap: anywhere }
.panel h2 { margin-top: 0.3rem; font: 700 clamp(1.6rem, 2.5vw, 2.25rem) / 1.15 var(--font-heading) }
.panel h2 small { display: inline-block; font-size: 0.56em; font-weight: 400; letter-spacing: 0 }

.panel h3 {
  font-size: 0.6875rem;
  letter-spacing: 0.08em;
  text-transform: uppercase;
  color: var(--muted-foreground);
}

.panel .back { align-self: start; margin: -0.35rem 0 -0.6rem -0.6rem }
.panel .copy { position: absolute; top: 0.9rem; right: clamp(0.4rem, 2vw, 1.6rem) }
.panel .asked { padding-right: 5rem; font: 0.8125rem / 1.4 var(--font-typed) }
.panel .verdict { margin-top: 0.4rem; font-size: 0.9375rem; color: inherit }

.choices button { color: var(--sea); background: var(--flag) }

.working ol { margin: 0.4rem 0 0; padding-left: 1.3rem; font-size: 0.875rem }
.working li { margin: 0.2rem 0 }
.working li::marker { color: var(--muted-foreground) }
.working .line-button { margin-left: 0.35rem }

.used-lines ul { margin: 0.5rem 0 0; padding: 0; list-style: none }

.used-lines li {
  display: flex;
  align-items: baseline;
  gap: 0.6rem;
  margin: 0.3rem 0;
  font: 0.8125rem / 1.4 var(--font-typed);
}

.used-lines .ink { min-width: 0 }

.line-button {
  display: inline-block;
  flex: none;
  width: auto;
  min-width: 1.5rem;
  min-height: 0;
  padding: 0 0.25rem;
  border-radius: 0.25rem;
  font: 0.6875rem / 1.15rem var(--font-typed);
  text-align: center;
  color: var(--gold);
  background: rgb(255 209 102 / 0.14);
  cursor: pointer;
}

.line-button:hover { background: rgb(255 209 102 / 0.3) }
