/* The guide */

.guide { width: min(52rem, 100vw - 1.5rem); max-width: none }
.guide header { display: flex; align-items: center; justify-content: space-between }
.guide h3 { margin: 1rem 0 0.3rem }
.guide h3 small { font-weight: 400 }

.guide .example {
  display: grid;
  grid-template-columns: repeat(auto-fit, minmax(min(20rem, 100%), 1fr));
  gap: 0 1rem;
  align-items: baseline;
  width: 100%;
  margin: 0;
  padding: 0.35rem 0;
  border-top: 1px solid var(--ruling);
  border-radius: 0;
  text-align: left;
}

.guide button.example:hover { background: var(--highlighter); cursor: pointer }
.example .ink { font: 0.8125rem / 1.4 var(--font-typed); color: var(--foreground) }
