@import "stet/look";

@palette { color: #a24a22; gray: warm }

:root {
  --font-heading: "Iowan Old Style", "Palatino Linotype", Palatino, Georgia, serif;
  --background: light-dark(#fbf7f0, #1b1612);

  /* The plan and the other drawings use the colors of the town. */
  --ink: light-dark(#3a2414, #f5e8d5);
  --ground: light-dark(#f6efe2, #211b16);
  --street: light-dark(#eadfca, #322a22);
  --courtyard: light-dark(#d9d3a9, #3b3d28);
  --roof: light-dark(#e9c898, #57402b);
  --plaster: light-dark(#d6ab76, #8a6540);
  --terracotta: light-dark(#8c4420, #c9794a);
  --water: light-dark(#1671b8, #55aef0);

  --sound: light-dark(#8a6a48, #a98a68);
  --unknown: light-dark(#75708a, #b0abc7);
  --worn: light-dark(#d9a000, #f0cb46);
  --damaged: light-dark(#dd5a10, #ff8f45);
  --failing: light-dark(#a3162f, #ff8a9b);
}

[data-condition="sound"] { --condition: var(--sound) }
[data-condition="unknown"] { --condition: var(--unknown) }
[data-condition="worn"] { --condition: var(--worn) }
[data-condition="damaged"] { --condition: var(--damaged) }
[data-condition="failing"] { --condition: var(--failing) }

.badge.wet { background: color-mix(in srgb, var(--water) 14%, transparent); color: light-dark(#0d5a96, #8ccafa) }

/* These are shared by the pages of the form. */
.panel {
  display: grid;
  grid-template-columns: minmax(0, 1fr);
  gap: 1.1rem;
  padding: 1.1rem 1.25rem 1.25rem;
  border: 1px solid var(--border);
  border-radius: 0.75rem;
  background: var(--card);
  overflow-wrap: anywhere;
}

.panel h2 { font-size: 1.6rem; outline: none; scroll-margin-block: 10rem }
.panel h3 { font-size: 1.1rem }
.panel section { display: grid; grid-template-columns: minmax(0, 1fr); gap: 0.65rem }

/* A list in which each row is one button. */
.rows { margin: 0; padding: 0; list-style: none }
.rows li { margin: 0; border-bottom: 1px solid var(--border) }
.rows small { display: block; color: var(--muted-foreground) }
.rows button > :first-child { margin-inline-end: auto }
.rows button:hover { background: var(--muted) }

.rows button {
  display: flex;
  flex-wrap: wrap;
  align-items: center;
  gap: 0.35rem;
  width: 100%;
  padding: 0.6rem 0.4rem;
  text-align: start;
}
