@import "stet/look";

@palette { color: #0b4f9e; gray: warm }

/* These screens are read outdoors, so the type is large, the ink is dark, and the lines are thick. */
:root {
  color-scheme: light;
  font-size: 118.75%;
  --font-size: 1rem;
  --radius: 12px;
  --ink: #17140f;
  --muted-foreground: light-dark(#48423a, #d6d0c4);
  --border: #b9b1a2;
}

/* A name can be 100 letters with no space, and mustn't make a screen wider than a phone. */
body { overflow-wrap: anywhere }
.status, .actions > *, .listing > .button, .colleague [role=option] { white-space: normal }
.actions > *, .listing > .button { padding-block: .35rem }

h1 { font-size: 1.8rem; font-weight: 800 }
h2 { font-size: 1.25rem; font-weight: 750 }
h3 { font-size: 1.2rem; font-weight: 750 }
input, select, textarea { border: 2px solid var(--muted-foreground) }
input:not([type=checkbox], [type=radio]), select { min-height: 2.6rem }

/* A button has an outline, since a pale fill disappears in the sun. */
button, .button { min-height: 2.6rem; padding-inline: 1rem; border: 2px solid var(--ink); font-weight: 650 }
:is(button, .button):not(.primary, .danger) { background: #fff; color: var(--ink) }
:is(button, .button):not(.primary, .danger, :disabled):hover { background: var(--accent) }
:is(button, .button):is(.primary, .danger) { border-color: transparent }
:is(button, .button).small { min-height: 2.3rem; padding-inline: .7rem }
button.icon { width: 2.6rem; padding: 0 }
th button:not(.primary, .danger) { background: none }
button[aria-current]:not(.primary, .danger) { background: var(--ink); color: #fff }
.actions { display: flex; flex-wrap: wrap; gap: .5rem }
.actions > * { flex: 1 1 8rem; min-width: fit-content; min-height: 2.9rem }
.actions > .primary { flex-basis: 100%; font-size: 1.1rem }

.card { border-width: 2px }
.card.stack { --gap: .75rem; padding: .9rem }
.card.stack > :not(dialog) { margin: 0 }
.confirm-buttons > * { flex: 1 1 10rem }
.columns { align-items: start }
.status { font-weight: 650 }
.shell > header nav a { font-weight: 650 }
@media (40rem <= width < 62rem) { .brand > span { display: none } }
@media (width < 48rem) { .toasts { --toasts-inset: auto .75rem 4.5rem .75rem } }

/* A picture, with its name and details beside it */
.thing { display: flex; gap: .75rem; align-items: center }
.thing > div { display: grid; flex: 1; gap: .1rem; min-width: 0 }
.thing > div > * { margin: 0 }
.thing .muted { font-size: .9rem }
.pictures { display: flex; flex: none; margin-inline: -.75rem }
.pictures > * + * { margin-inline-start: -2.1rem }

.picture { flex: none; width: 4rem; height: 4rem; stroke: var(--ink); stroke-width: 1.5; stroke-linejoin: round; stroke-linecap: round }
.picture .body { fill: #35322e }
.picture .metal { fill: #dcd8d0 }
.picture .display { fill: #dff0c8 }
.picture .line { fill: none }
.picture .pins { stroke: #f2c14e; stroke-width: 3 }
.picture .manila { fill: #f3d48b }
.picture .flap { fill: #e4bb5e }
.picture .label { fill: #fff }
.picture text { fill: var(--ink); stroke: none; font-weight: 800; text-anchor: middle; dominant-baseline: central }

/* A screen that asks one thing after another */
.page { width: 100%; max-width: 34rem; margin-inline: auto }
.steps, .steps > section { display: grid; gap: .75rem }
.steps { gap: 1.5rem }
.steps > section { padding: 0; border: 0 }
.steps > *, .steps > section > * { margin: 0 }
.big { width: 100%; min-height: 3.2rem; font-size: 1.1rem; font-weight: 700 }
.summary { font-size: 1.1rem }

.choice { display: flex; gap: .75rem; align-items: center; min-height: 3.25rem; padding: .5rem .85rem; border: 2px solid var(--muted-foreground); border-radius: var(--radius); background: #fff; cursor: pointer }
.choice > input { flex: none; width: 1.4rem; height: 1.4rem; margin: 0 }
.choice > span { display: grid; min-width: 0 }
.choice strong { font-size: 1.1rem }
.choice small { font-size: .9rem; font-weight: 400 }
.choice .picture { width: 3.25rem; height: 3.25rem }
.choice:has(:checked) { border-color: var(--primary); background: var(--selected); box-shadow: inset 0 0 0 2px var(--primary) }
.choice:has(:focus-visible) { outline: 3px solid var(--ring); outline-offset: 2px }
.choice:has(:disabled) { border-style: dashed; border-color: var(--border); background: none; cursor: default; opacity: 1 }
.choice:has(:disabled) :is(strong, .picture) { opacity: .6 }

.slot-picker { display: grid; gap: .5rem }
.slot-picker > input { min-height: 3.25rem; font-size: 1.1rem }
.parts { display: grid; grid-template-columns: repeat(3, 1fr); gap: .5rem }
.parts .choice { position: relative; flex-direction: column; justify-content: center; gap: 0; padding-inline: .25rem }
.parts .choice > input { position: absolute; inset: 0; width: 100%; height: 100%; opacity: 0 }
.parts .choice strong { font-size: .95rem }
.parts .choice small { font-size: .75rem }
.parts .choice:has(:checked), .parts .choice:has(:checked) small { background: var(--primary); color: var(--primary-foreground) }

.card-choices { display: grid; grid-template-columns: repeat(auto-fill, minmax(5.2rem, 1fr)); gap: .5rem }
.card-choices .choice { position: relative; flex-direction: column; gap: .1rem; padding-inline: .25rem; text-align: center }
.card-choices .choice > input { position: absolute; inset: 0; width: 100%; height: 100%; opacity: 0 }
.card-choices .choice:has(:checked), .card-choices .choice:has(:checked) small { background: var(--primary); color: var(--primary-foreground) }

/* A held card is always on manila, and one that can be wiped on green. */
.held { border-color: #9a7217; background: #fdf3d6 }
.safe-to-wipe { border-color: var(--success); background: var(--success-soft) }
.note { display: flex; gap: .5rem; padding: .5rem .75rem; border-radius: 8px; background: #fff; white-space: pre-line }
.note svg { flex: none; width: 1rem; margin-top: .15rem }
.hero { display: grid; gap: .75rem; justify-items: center; padding: .5rem 1rem 1.25rem; border-width: 2px; border-style: solid; border-radius: var(--radius); text-align: center }
.hero .picture { width: 9rem; height: 9rem; stroke-width: 1 }
.hero > * { margin: 0 }

.colleague :is(input, div) { width: 100% }
.colleague input { min-height: 3.25rem; font-size: 1.1rem }
.colleague [role=option] { min-height: 2.6rem; font-size: 1.1rem }

/* Kits, and the forecast of clear cards */
.offer { border-color: var(--primary); background: var(--selected) }
.outlook { display: flex; gap: .6rem; border-radius: 8px }
.outlook svg { flex: none; width: 1.3rem; height: 1.3rem; margin-top: .1rem }
.outlook-enough svg { color: var(--success) }
.outlook-enough strong { font-weight: 500 }
.outlook-low { padding: .6rem .75rem; border: 2px solid #9a6700; background: #ffe58a }
.outlook-none_left { padding: .6rem .75rem; border: 2px solid var(--destructive); background: var(--destructive-soft) }
.outlook-none_left svg { color: var(--destructive) }
.late { border-color: var(--destructive) }
.thing .danger { font-weight: 700 }

/* The catalog */
.listing { display: grid; gap: 1rem; align-items: center }
@media (width >= 60rem) { .listing { grid-template-columns: 2fr 3fr 8.5rem } }
.week { display: grid; gap: .5rem; min-width: 0 }
.strip { display: grid; grid-template: auto 2.1rem / repeat(21, minmax(0, 1fr)); border: 2px solid var(--border); border-radius: 8px; overflow: hidden }
.strip .day { grid-row: 1 / 3; display: flex; flex-wrap: wrap; gap: 0 .3em; place-content: start center; padding: .2rem 0 2.2rem; font-size: .75rem; font-weight: 600; line-height: 1.15 }
@media (width < 40rem) { .strip .day > * { width: 100%; text-align: center } }
.strip .day + .day { border-inline-start: 1px solid var(--border) }
.strip .today { background: #fff3c2 }
.strip .bar { grid-row: 2; display: grid; place-content: center; margin: 2px 1px; overflow: hidden; border-radius: 4px; background: #57514a; color: #fff; font-size: .75rem; font-weight: 700 }
.strip .mine { background: var(--primary) }
.listing > * { margin: 0 }
.week-chooser { flex-wrap: nowrap; text-align: center }
.who { margin: 0; padding: 0; list-style: none; font-size: .9rem }

/* Signing in */
.welcome { display: grid; gap: 2rem; max-width: 30rem; margin-inline: auto; padding: 8vh 1rem 2rem }
.wordmark { display: flex; gap: .75rem; align-items: center; font-size: 1.75rem; font-weight: 800; line-height: 1.1 }
.dead-end { max-width: 36rem; margin-inline: auto; padding: 3rem 1rem }
.sign-in { width: 100% }
.signed-out { visibility: hidden }
.sign-in-again { width: 26rem; border: 0; background: none; box-shadow: none }
.sign-in-again[open] { display: grid; gap: 1rem }
.sign-in-again > .row { order: -1 }
.sign-in-again::backdrop { background: var(--background) }
fieldset[name=code] { display: contents }

/* The keeper's screens */
.sections { display: flex; flex-wrap: wrap; margin-bottom: 0; border-bottom: 2px solid var(--border) }
.sections + .page { margin-top: 1.5rem }
.sections a { padding: .6rem .8rem; border-bottom: 4px solid transparent; color: var(--ink); font-weight: 600; text-decoration: none }
.sections a[aria-current] { border-color: var(--primary); color: var(--primary-text) }
@media (width < 40rem) { .sections { justify-content: space-between } .sections a { padding-inline: .1rem; font-size: .9rem } }
.counts { display: grid; grid-template-columns: repeat(auto-fit, minmax(7.5rem, 1fr)); gap: .75rem }
.counts > div { padding: .6rem 1rem; border-width: 2px; border-style: solid; border-radius: var(--radius) }
.counts > div:not([class]) { border-color: var(--border); background: #fff }
.counts dt { color: var(--ink); font-size: 1rem; font-weight: 600 }
.counts dd { margin: 0; font-size: 2.2rem; font-weight: 800; line-height: 1.1 }
.needs-cards { display: grid; grid-template-columns: repeat(auto-fill, minmax(min(100%, 20rem), 1fr)); gap: .75rem 1.5rem }
.needs-card .picture { width: 2.75rem; height: 2.75rem }
.halves { margin-top: 1.5rem; display: grid; grid-template-columns: repeat(auto-fit, minmax(min(100%, 20rem), 1fr)); gap: 1.5rem; align-items: start }
.carried { margin-top: 1.5rem }
.carried-cards { display: grid; grid-template-columns: repeat(auto-fill, minmax(min(100%, 20rem), 1fr)); gap: .75rem 1.5rem; align-items: start }
.halves > section, .taken-back, .carried { display: grid; gap: .75rem; padding: 0; border: 0 }
:is(.halves > section, .taken-back, .carried) > * { margin: 0 }
.list > li { align-items: center; gap: .5rem .75rem }
.list .picture { width: 3rem; height: 3rem }
.list small { white-space: normal }
.person, .stocked-card { flex-wrap: wrap }
:is(.person, .stocked-card) > div { flex-basis: 13rem }
:is(.person, .stocked-card) > .row { flex: none; max-width: 100% }
