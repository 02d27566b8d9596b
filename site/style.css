@import "stet/look";

@palette { color: #a24a22; gray: warm }

:root {
  --font-heading: "Iowan Old Style", "Palatino Linotype", Palatino, Georgia, serif;
  --paper: #fbf7f0;

  /* The plan and the other drawings use the colors of the town. */
  --ink: #3a2414;
  --ground: #f6efe2;
  --street: #eadfca;
  --courtyard: #d9d3a9;
  --roof: #e9c898;
  --chosen: #ffffff;
  --plaster: #d6ab76;
  --terracotta: #8c4420;
  --water: #1671b8;
  --water-text: #0d5a96;
  --mud: #6b3418;

  --sound: #8a6a48;
  --unknown: #75708a;
  --worn: #d9a000;
  --damaged: #dd5a10;
  --failing: #a3162f;
}

@media screen and (prefers-color-scheme: dark) {
  :root {
    --paper: #1b1612;
    --ink: #f5e8d5;
    --ground: #211b16;
    --street: #322a22;
    --courtyard: #3b3d28;
    --roof: #57402b;
    --chosen: #b98654;
    --plaster: #8a6540;
    --terracotta: #c9794a;
    --water: #55aef0;
    --water-text: #8ccafa;
    --mud: #3d2212;
    --sound: #a98a68;
    --unknown: #b0abc7;
    --worn: #f0cb46;
    --damaged: #ff8f45;
    --failing: #ff8a9b;
  }
}

body { background: var(--paper) }
@media screen { body { min-height: 100dvh } }
h1, h2, h3 { font-family: var(--font-heading); letter-spacing: 0 }
h1, h2, h3, p { margin: 0 }

[data-condition="sound"] { --condition: var(--sound) }
[data-condition="unknown"] { --condition: var(--unknown) }
[data-condition="worn"] { --condition: var(--worn) }
[data-condition="damaged"] { --condition: var(--damaged) }
[data-condition="failing"] { --condition: var(--failing) }

.badge.wet { background: color-mix(in srgb, var(--water) 14%, transparent); color: var(--water-text) }

/* These are shared by the pages of the form. */
.panel {
  display: grid;
  grid-template-columns: minmax(0, 1fr);
  gap: 1.1rem;
  padding: 1.1rem 1.25rem 1.25rem;
  border: 1px solid var(--border);
  border-radius: 0.75rem;
  background: var(--card);
  overflow-wrap: anywhere;
}

.panel h2 { font-size: 1.6rem; outline: none; scroll-margin-block: 10rem }
.topic { display: grid; grid-template-columns: minmax(0, 1fr); gap: 1.1rem; margin: 0; padding: 0 }
.panel h3 { font-size: 1.1rem }
.panel section { display: grid; grid-template-columns: minmax(0, 1fr); gap: 0.65rem }

/* A list in which each row is one button. */
.rows { margin: 0; padding: 0; list-style: none }
.rows li { margin: 0; border-bottom: 1px solid var(--border) }
.rows small { display: block; color: var(--muted-foreground) }
.rows button > :first-child { margin-inline-end: auto }
.rows button:hover { background: var(--muted) }

.rows button {
  display: flex;
  flex-wrap: wrap;
  align-items: center;
  gap: 0.35rem;
  width: 100%;
  padding: 0.6rem 0.4rem;
  text-align: start;
}

/* A row of radio buttons that look like one control. Each input lies unseen over its label. */
.choices { display: flex; flex-wrap: wrap; gap: 0.3rem; margin: 0; padding: 0; border: 0 }
.choices legend { margin-bottom: 0.4rem; font-size: inherit }
.choices input { position: absolute; inset: 0; width: 100%; height: 100%; margin: 0; opacity: 0; cursor: inherit }

.choices label {
  --tone: var(--condition, var(--water));
  position: relative;
  display: block;
  flex: 1 1 auto;
  padding: 0.55rem 0.4rem;
  border: 1px solid var(--border);
  border-radius: 0.45rem;
  text-align: center;
  white-space: nowrap;
  cursor: pointer;
}

.choices label:has(:checked) {
  border-color: var(--tone);
  background: color-mix(in srgb, var(--tone) 16%, transparent);
  box-shadow: inset 0 0 0 1px var(--tone);
}

.choices label:has(:focus-visible) { outline: 2px solid var(--ring); outline-offset: 2px }
.choices label:has(:disabled) { opacity: 0.45; cursor: not-allowed }

.pair { display: grid; grid-template-columns: repeat(2, minmax(0, 1fr)); gap: 0.65rem; align-items: start }

/* A list of things that can each be changed or removed, such as cracks or spouts. */
.entries { display: grid; gap: 0.4rem; margin: 0; padding: 0; outline: none }
.entries:empty { display: none }
.entries li { display: flex; align-items: center; gap: 0.4rem; margin: 0 }
.entries li > span { flex: 1 }
.entries select { width: auto }

/* Something to act on. It's blue if it's about water, and yellow if it's a query. */
.callout {
  --tone: var(--water);
  display: grid;
  justify-items: start;
  gap: 0.4rem;
  padding: 0.7rem 0.85rem;
  border-radius: 0.5rem;
  background: color-mix(in srgb, var(--tone) 13%, transparent);
}

.callout.queries { --tone: var(--worn) }
.callout ul { margin: 0; padding-inline-start: 1.1rem }
.callout button.small { background: var(--card) }
button.link { white-space: normal; text-align: start }

/* A button or a name that's too long for a phone goes on to another line. */
.panel button.small, dialog button { max-width: 100%; white-space: normal; text-align: start }
.rows, .party, .figures, dialog :is(h2, p) { overflow-wrap: anywhere }
