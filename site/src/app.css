.app { max-width: 78rem; margin-inline: auto; padding: 0 clamp(0.75rem, 2.5vw, 2rem) 3rem }
main { display: grid; grid-template-columns: minmax(0, 1fr); gap: 1rem }

.masthead { display: flex; flex-wrap: wrap; align-items: center; gap: 0.25rem 1rem; padding-block: 0.75rem }
h1 { display: flex; align-items: center; gap: 0.6rem; margin: 0; font-size: 1.45rem }
h1 img { width: 2rem; height: 2rem }
.actions { display: flex; align-items: center; gap: 0.25rem; margin-inline-start: auto }
