@import "stet/look";

@palette { color: #0b4f9e; gray: warm }

/* These screens are read outdoors, so the type is large, the ink is dark, and the lines are thick. */
:root {
  --font-size: 19px;
  --spacing: 4.5px;
  --radius: 12px;
  --ink: #17140f;
  --paper: #fffdf7;
  --muted-foreground: light-dark(#48423a, #d6d0c4);
  --border: #b9b1a2;
}

input, select, textarea { border: 2px solid var(--muted-foreground) }
body { background: var(--paper) }

.tiles { display: grid; gap: 1rem; padding: 0; list-style: none; grid-template-columns: repeat(auto-fill, minmax(min(100%, 22rem), 1fr)) }
.thing { display: flex; gap: 1rem; align-items: center }
.thing > div { flex: 1; min-width: 0 }

.picture { flex: none; width: 4.5rem; height: 4.5rem; stroke: var(--ink); stroke-width: 1.5; stroke-linejoin: round; stroke-linecap: round }
.picture .body { fill: #35322e }
.picture .metal { fill: #dcd8d0 }
.picture .display { fill: #dff0c8 }
.picture .line { fill: none }
.picture .pins { stroke: #f2c14e; stroke-width: 3 }
.picture .label { fill: #fff }
.picture text { fill: var(--ink); stroke: none; font-weight: 800; text-anchor: middle; dominant-baseline: central }

/* Signing in */
.welcome { display: grid; gap: 2rem; max-width: 30rem; margin-inline: auto; padding: 8vh 1rem 2rem }
.wordmark { display: flex; gap: .75rem; align-items: center; font-size: 1.75rem; font-weight: 800; line-height: 1.1 }
.dead-end { max-width: 36rem; margin-inline: auto; padding: 3rem 1rem }
.sign-in { width: 100% }
.signed-out { visibility: hidden }
.sign-in-again { width: 26rem; border: 0; background: none; box-shadow: none }
.sign-in-again[open] { display: grid; gap: 1rem }
.sign-in-again > .row { order: -1 }
.sign-in-again::backdrop { background: var(--background) }
fieldset[name=code] { display: contents }

/* The keeper's screens */
.sections { display: flex; gap: .25rem; overflow-x: auto; border-bottom: 2px solid var(--border) }
.sections a { padding: .6rem .8rem; border-bottom: 4px solid transparent; color: var(--ink); font-weight: 600; text-decoration: none }
.sections a[aria-current] { border-color: var(--primary); color: var(--primary-text) }
