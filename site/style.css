@import "stet/look";

@palette { color: #f7791a; gray: cool }

:root {
  color-scheme: dark;
  --night: #0d0a1a;
  --panel: #171229;
  --line: #2c2447;
  --line-strong: #55497f;
  --ink: #f3eefc;
  --ink-soft: #b4a9d1;
  --warm: #feb914;
  --cold: #7fb8ff;
  --font-heading: "Iowan Old Style", "Palatino Linotype", Palatino, Georgia, serif;
}

body { background: var(--night); color: var(--ink); }
