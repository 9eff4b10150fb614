@import "stet/look";

@palette { color: #0f6b5c; gray: warm }

:root {
  --font-size: 15px;
  --font-heading: "Iowan Old Style", "Palatino Linotype", Palatino, Georgia, "Liberation Serif", serif;
  --radius: 0.5rem;
  --paper: light-dark(#f7f5f0, #151413);
  --loss: light-dark(#b42318, #ff8f85);
}

body { background: var(--paper) }

.top-bar, main { max-width: 88rem; margin-inline: auto; padding-inline: clamp(0.75rem, 2.5vw, 2rem) }
main { display: grid; grid-template-columns: minmax(0, 1fr); gap: 1rem; padding-bottom: 4rem }

.top-bar { display: flex; align-items: center; gap: 0.25rem; min-height: 3.25rem }
.wordmark { margin-inline-end: auto; color: var(--primary-text); font: 600 1.0625rem var(--font-heading) }

.masthead { display: flex; flex-wrap: wrap; align-items: end; justify-content: space-between; gap: 0.75rem 2rem }
.masthead h1 { margin: 0; font-size: 1.875rem }

.loss { color: var(--loss) }
