@import "stet/look";

@palette { color: #a24a22; gray: warm }

:root {
  --font-heading: "Iowan Old Style", "Palatino Linotype", Palatino, Georgia, serif;
  --background: light-dark(#fbf7f0, #1b1612);

  /* The plan and the other drawings use the colors of the town. */
  --ink: light-dark(#3a2414, #f5e8d5);
  --ground: light-dark(#f6efe2, #211b16);
  --street: light-dark(#eadfca, #322a22);
  --courtyard: light-dark(#d9d3a9, #3b3d28);
  --roof: light-dark(#e9c898, #57402b);
  --plaster: light-dark(#d6ab76, #8a6540);
  --terracotta: light-dark(#8c4420, #c9794a);
  --water: light-dark(#1671b8, #55aef0);

  --sound: light-dark(#8a6a48, #a98a68);
  --unknown: light-dark(#75708a, #b0abc7);
  --worn: light-dark(#d9a000, #f0cb46);
  --damaged: light-dark(#dd5a10, #ff8f45);
  --failing: light-dark(#a3162f, #ff8a9b);
}

[data-condition="sound"] { --condition: var(--sound) }
[data-condition="unknown"] { --condition: var(--unknown) }
[data-condition="worn"] { --condition: var(--worn) }
[data-condition="damaged"] { --condition: var(--damaged) }
[data-condition="failing"] { --condition: var(--failing) }
