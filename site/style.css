@import "stet/look";

/* The red of kumkum, on warm paper. */
@palette { color: #9d2b22; gray: warm }

:root {
  --font-heading: "Iowan Old Style", "Palatino Linotype", Palatino, Georgia, "Liberation Serif", serif;
  --desk: light-dark(#efe6d6, #171311);
  --paper: light-dark(#fffcf4, #241e1a);
  --ink: light-dark(#2b1d16, #f1e7d8);
  --lyric: light-dark(#6b4a35, #cdb398);
  --rule: light-dark(#e0d3bc, #463b33);
  --hit: light-dark(#1d7040, #6fcf97);
  --miss: light-dark(#c02020, #ff8b7e);
}

/* Each of the closing's three phrases has its own color, wherever it's shown. */
.round-1 { --tone: light-dark(#b0600a, #f2ae55) }
.round-2 { --tone: light-dark(#0b7a78, #58cfc9) }
.round-3 { --tone: light-dark(#5847b8, #ada0ff) }

.desk { padding: 1.25rem; background: var(--desk) }
