@import "stet/look";

@palette { color: #b92d1a; gray: warm; buttons: ink }

/* By day it's ink on a manual's cream paper, and in dark mode it's a blueprint. */
:root {
  --paper: light-dark(#faf6ea, #12243a);
  --shade: light-dark(#e3dcc8, #28415e);
  --ink: light-dark(#23221f, #e6edf5);
  --soft-ink: light-dark(#625d52, #a3b5ca);
  --red: light-dark(#b92d1a, #ff9580);
  --green: light-dark(#1a6b45, #74d6a4);
  --blue: light-dark(#3d8bd9, #9cc9ff);
  --amber: light-dark(#8a5600, #f0bd5e);
  --highlighter: light-dark(#fbe68a, #33588a);

  --background: light-dark(#f2ecdb, #0d1b2d);
  --foreground: var(--ink);
  --muted-foreground: var(--soft-ink);
  --secondary: var(--shade);
  --muted: var(--shade);
  --accent: var(--shade);
  --card: var(--paper);
  --popover: var(--paper);
  --border: light-dark(#d3cab2, #324c6b);

  --font-narrow: "Arial Narrow", "Liberation Sans Narrow", "Avenir Next Condensed", sans-serif-condensed, sans-serif;
  --font-serif: Charter, Georgia, "Liberation Serif", serif;
  --font-sans: "Helvetica Neue", Arial, "Liberation Sans", sans-serif;
  --font-heading: var(--font-narrow);
  --radius: 2px;
}

h1, h2, h3 { font-family: var(--font-narrow); font-weight: 700; letter-spacing: 0.07em; text-transform: uppercase }

/* A reading, or the standing of a link, has the same color wherever it's shown. */
.untested, .unproved, .unfinished { --tone: var(--soft-ink) }
.worked, .proved, .done { --tone: var(--green) }
.failed, .suspect { --tone: var(--red) }
.stale { --tone: var(--amber) }
.retest { --tone: light-dark(#1f5c9e, #9cc9ff) }

/* Chromium reports an SVG group as visible even when it isn't displayed, so these set both. */
@media screen { .paper-only { display: none; visibility: hidden } }
@media print { .screen-only { display: none; visibility: hidden } }

/* The side panel is a column of short steps. */
.step { display: grid; grid-template-columns: minmax(0, 1fr); gap: 0.5rem; padding: 0.8rem 1rem }
.step + .step { border-top: 1px solid var(--border) }
.step :is(h2, p, ul, ol) { margin: 0 }
.step p { overflow-wrap: anywhere }
.step h2 { font-size: 0.95rem }
.step :is(ul, ol) { padding: 0; list-style: none }
.step li { display: flex; align-items: center; gap: 0.3rem; margin: 0; padding-block: 0.15rem }
.step li > :first-child { flex: 1; min-width: 0 }
.step li + li { border-top: 1px dotted var(--border) }

/* Each table under the drawing is a schedule. */
.schedule { max-width: 72rem; margin: 2.5rem auto; padding: 0 1rem; break-inside: avoid }
.schedule h2 { margin-bottom: 0.5rem; padding-bottom: 0.35rem; border-bottom: 2px solid var(--ink); font-size: 1.1rem }
.schedule :is(th, td) { white-space: normal; overflow-wrap: anywhere }

/* Paper can't be scrolled, so the columns share its width. */
@media print { .schedule table { width: 100%; table-layout: fixed } }
