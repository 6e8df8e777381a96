@import "stet/look";

@palette { color: #1f5c3f; gray: warm }

:root {
  --radius: 10px;
  --font-heading: "Iowan Old Style", "Palatino Linotype", Palatino, Georgia, "Noto Serif", serif;
  --paper: light-dark(#f6f0e4, #171411);
  --bark: light-dark(#4a2a10, #1c1007);
  --blade: light-dark(#c2331b, #ff8a6b);
}

@media screen { html, body { background: var(--paper) } }

/* The better the grade, the richer the wood. */
[data-grade=a] { --wood: #c47a26; --on-wood: #1f1002 }
[data-grade=b] { --wood: #e2b565; --on-wood: #1f1002 }
[data-grade=c] { --wood: #8b6f55; --on-wood: #fff }
[data-grade=waste] { --wood: light-dark(#dfdbd3, #46413b) }

[data-kind$=bend] { --defect: light-dark(#2b62a3, #8dbcf3) }
[data-kind$=rot] { --defect: light-dark(#7c3a86, #d9a3e2) }

/* A log's number, as it would be painted on its end. */
.log-number {
  display: inline-grid;
  place-items: center;
  min-width: 1.5rem;
  height: 1.5rem;
  border: 1.5px solid var(--bark);
  border-radius: 1rem;
  background: var(--wood);
  color: var(--on-wood);
  font-size: 0.78rem;
  font-weight: 700;
}

/* A card with rows of fields, which ends with a form for one more. `--fields` sizes the columns. */
.entries { display: grid; grid-template-columns: minmax(0, 1fr); align-content: start; gap: 0.4rem }
.entries h3 { margin: 0; font-size: 1.15rem }
.entries > p { margin: 0 0 0.3rem; color: var(--muted-foreground); font-size: 0.88rem }
.entries ul { display: grid; gap: 0.4rem; margin: 0; padding: 0; list-style: none; outline: none }
.entries ul:empty { display: none }

.entry {
  display: grid;
  grid-template-columns: var(--fields, 1fr 1fr) 2.5rem;
  align-items: center;
  gap: 0.4rem;
  margin: 0;
}
.entry > * { min-width: 0 }
.entry > small { text-align: center }
.entry.headings { color: var(--muted-foreground); font-size: 0.8rem; font-weight: 600 }
form.entry { margin-top: 0.2rem; padding-top: 0.6rem; border-top: 1px dashed var(--input) }
