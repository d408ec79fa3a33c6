@import "stet/look";

/* River clay on warm paper. The text is larger than usual, since many first-language speakers are elders. */
@palette { color: #9a3f1f; gray: warm }

:root {
  /* The Cherokee fonts come with Windows, Apple's systems and Android, for titles in the syllabary. */
  --cherokee: Gadugi, Galvji, "Plantagenet Cherokee", "Noto Sans Cherokee";
  --font-sans: system-ui, var(--cherokee), sans-serif;
  --font-heading: "Iowan Old Style", Georgia, "Liberation Serif", var(--cherokee), serif;
  --font-size: 17px;
  --spacing: 4.5px;
  --radius: 10px;
  --background: light-dark(#fbf7f1, #1a1512);

  /* Cedar green is kept for what a speaker has permitted. */
  --yes: light-dark(#2f6b4f, #7fbf9d);
  --on-yes: light-dark(#fff, #10231a);
  --yes-soft: light-dark(#e2efe6, #22382d);
}

/* People write long words, such as the names of files, and those wrap wherever they're shown. */
body { overflow-wrap: anywhere }
.list small { white-space: normal }

/* The bar's own words mustn't be squeezed apart to make room for a name. */
.shell > header { overflow-wrap: break-word }
.own-name { max-width: 14rem; white-space: normal }

h1 { font-size: 2.1rem }
h2 { font-size: 1.55rem }
h1, h2, h3 { font-family: var(--font-heading); letter-spacing: normal }
.hint { display: block; color: var(--muted-foreground); font-weight: normal }
.brand { font-family: var(--font-heading); font-size: 1.15rem }
.flow > section { border-color: var(--border); border-top-width: 1px }

/* ## Parts that several screens use */
.reading { max-width: 54rem }
.reading > form { max-width: none }
.back { display: inline-flex; align-items: center; gap: 0.4rem; width: fit-content; text-decoration: none }
.written { white-space: pre-line }
.count { color: var(--muted-foreground); font: 1rem var(--font-sans) }

.passage-title { font: bold 1.15rem var(--font-heading) }
.wish { padding-inline-start: 0.8rem; border-inline-start: 3px solid var(--primary); font-style: italic }
.verdict strong { display: inline-flex; align-items: center; gap: 0.4rem }
.yes { color: var(--yes) }
.apart { margin-inline-end: auto }
label.inline { display: flex; align-items: center; gap: 0.5rem; white-space: nowrap }
.register td { padding-block: 0.7rem }

/* Some words, and the button that goes with them. */
.card-head { display: flex; flex-wrap: wrap; align-items: center; gap: 0.75rem 1.5rem }
.card-head > :first-child { flex: 1 1 16rem; display: grid; gap: 0.3rem; justify-items: start }
.card :is(h3, p) { margin-block: 0 }
.card h3 { font-size: 1.35rem }

.card h3 a { color: inherit; text-decoration-color: var(--input) }

/* A list whose rows each begin with a tick or a bar. */
.marked { display: grid; gap: 0.5rem; margin: 0; padding: 0; list-style: none }
.marked li { display: grid; grid-template-columns: auto 1fr; gap: 0.6rem }
.marked svg { margin-top: 0.2rem }

.history { display: grid; gap: 0.5rem; margin: 0; padding: 0; list-style: none }
.history li { display: grid; grid-template-columns: 7.5rem minmax(0, 1fr); gap: 0.6rem }
.history .wish { margin-block: 0.25rem 0 }

@media screen { .only-on-paper { display: none } }
@media print { .not-on-paper, .back { display: none } }

/* ## Lessons */
.lesson { display: grid; grid-template-columns: auto minmax(0, 1fr); gap: 1.2rem; align-items: start }
.flagged { border-color: color-mix(in srgb, var(--destructive) 45%, var(--border)) }
.date-tile { display: grid; width: 3.8rem; padding: 0.5rem; border-radius: var(--radius); background: var(--muted); text-align: center; font-size: 0.8rem; line-height: 1.2 }
.date-tile strong { font: bold 1.7rem/1.1 var(--font-heading) }
.title-and-date { display: flex; flex-wrap: wrap; gap: 1rem }
.title-and-date > :first-child { flex: 1 1 16rem }
.chosen { flex: 1; min-width: 0; padding-block: 0.4rem }
.picker { width: 38rem }
.picker [role=listbox] { max-height: 50dvh; overflow-y: auto }
.picker input { width: 100% }
.picker [role=option] { padding-block: 0.4rem; white-space: normal }
.picker [role=option][aria-disabled=true] { opacity: 1; color: var(--muted-foreground) }
.picker .picker-group { margin: 0.7rem 0.6rem 0.2rem; color: var(--primary-text); font-size: 0.85rem; font-weight: 600 }

.handover fieldset { min-width: 0 }

/* ## The overview */
.attention { display: grid; gap: 2.5rem; align-items: start; margin-top: 1.5rem }
.matters { gap: 2rem }
.matters > section { gap: 0.5rem }

@media (width >= 60rem) { .attention { grid-template-columns: minmax(0, 2fr) minmax(0, 1fr) } }

/* ## Giving permission */
.caption { color: var(--muted-foreground); font-size: 0.85rem; font-weight: 600 }
.dependent { gap: 0.4rem }
.end-date { align-items: end }
.months { display: grid; grid-template-columns: repeat(2, 1fr); gap: 0.5rem }
.months label { padding: 0.7rem; border: 1px solid var(--input); border-radius: var(--radius); cursor: pointer }
.months label:has(:checked) { border-color: var(--yes); background: var(--yes-soft) }
@media (width < 24rem) { .months { grid-template-columns: 1fr } }
@media (width >= 48rem) { .months { grid-template-columns: repeat(4, 1fr) } }
.preview { padding: 1rem; border-radius: var(--radius); background: var(--background) }

/* ## Answering for several passages */
.choices { max-height: 70dvh; margin-inline: 0; padding-inline: 0.8rem; border: 1px solid var(--input); border-radius: var(--radius) }
.choices td { vertical-align: top }
.choices p { margin-block: 0.25rem; font-weight: normal }
.tick { display: flex; align-items: center; gap: 0.6rem; min-height: 2.5rem; cursor: pointer }
.refusals { max-height: 40dvh; overflow-y: auto }
.review { display: grid; gap: 1rem; margin: 0; padding: 0; list-style: none }
.review > li { gap: 0.4rem; padding-top: 1rem; border-top: 1px solid var(--border) }

/* ## Signing in */
.welcome {
  display: grid;
  grid-template-columns: repeat(auto-fit, minmax(min(20rem, 100%), 1fr));
  gap: 2rem 4rem;
  align-content: center;
  align-items: center;
  min-height: 100dvh;
  max-width: 60rem;
  margin-inline: auto;
  padding: 1.5rem;
}
.welcome h1 { font-size: 2.8rem; line-height: 1.1 }
.welcome .lead { font-size: 1.2rem }
.welcome .mark { width: 3.5rem; height: 3.5rem; color: var(--primary-text) }
.sign-in { width: 100%; max-width: 24rem; margin-inline: auto }
.signed-out { visibility: hidden }
.sign-in-again { width: 26rem; border: 0; background: none; box-shadow: none }
.sign-in-again[open] { display: grid; gap: 1rem }
.sign-in-again > .row { order: -1 }
.sign-in-again::backdrop { background: var(--background) }
