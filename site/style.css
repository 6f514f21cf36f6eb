@import "stet/look";

@palette { color: #0f766e; gray: warm }

/* The page's own font is only fetched by a device that has none of the usual ones. This family
   goes first in each list, or else Chromium keeps the empty boxes that it drew before it came. */
@font-face {
  font-family: "Page Thai";
  src: local("Thonburi"), local("Leelawadee UI"), local("Noto Sans Thai Looped Regular"),
    local("Noto Sans Thai Regular"), local("Noto Sans Thai"), local("Loma"), url(./fallback-thai.woff);
  unicode-range: U+0E01-0E3A, U+0E40-0E59, U+F700-F717;
}

:root {
  --font-sans: "Page Thai", system-ui, sans-serif;
  --font-mono: "Page Thai", ui-monospace, Menlo, Consolas, "Liberation Mono", monospace;
  --font-heading: var(--font-sans);
  --radius: 10px;

  --desk: light-dark(#f6f3ec, #171614);
  --mat: light-dark(#e9e4d8, #0f0e0d);
  --paper: light-dark(#fffefb, #24221f);
  --doubt: light-dark(#c96a00, #f5a83c);
  --by-hand: light-dark(#6d3fd4, #b79cff);
  --name: light-dark(#d3f0e8, #14463f);
}

html, body { background: var(--desk) }

[lang="th"] { font-family: "Page Thai", Arial, sans-serif }

.app { max-width: 90rem; margin-inline: auto; padding: 0 1.5rem 3rem }

.masthead {
  display: flex;
  flex-wrap: wrap;
  align-items: center;
  gap: 0.75rem 1rem;
  padding-block: 1rem;

  hgroup { flex: 1 1 14rem }
  h1 { font-size: 1.25rem; margin: 0 }
  p { margin: 0; color: var(--muted-foreground) }
}

.logo {
  display: flex;
  align-items: center;
  gap: 0.2rem;
  padding: 0.55rem 0.7rem 0.25rem;
  border-radius: var(--radius);
  background: #0f5f59;
  color: #fff;
  font-size: 1.6rem;
  line-height: 1.4;

  i { width: 2px; height: 1.7rem; border-radius: 1px; background: #f9b44d }
}

.desk { display: grid; grid-template-columns: minmax(20rem, 1fr) minmax(0, 2fr); gap: 1rem; align-items: start }
.side, .bench { display: grid; grid-template-columns: minmax(0, 1fr); gap: 1rem }
.pair { display: grid; grid-template-columns: repeat(auto-fit, minmax(min(20rem, 100%), 1fr)); gap: 1rem; align-items: start }

.panel {
  display: grid;
  grid-template-columns: minmax(0, 1fr);
  align-content: start;
  gap: 0.75rem;
  padding: 0.875rem 1rem 1rem;
  border: 1px solid var(--border);
  border-radius: 14px;
  background: var(--card);

  > header { display: flex; flex-wrap: wrap; align-items: center; gap: 0.5rem; min-height: 2rem }
  h2 { margin: 0 auto 0 0; font-size: 1rem }
  h2 label { font: inherit }
  p { margin: 0 }
}

.toggle { display: flex; align-items: center; gap: 0.4rem; margin-right: 0.35rem; font-weight: 400 }

.form-switch { justify-self: start }

#copy { min-height: 12rem; max-height: 60vh; font-size: 1.0625rem; line-height: 1.75 }

.old-marks { display: flex; align-items: center; gap: 0.75rem }

.selection {
  display: flex;
  align-items: center;
  gap: 0.4rem;
  min-height: 1.875rem;

  strong { flex: 1; overflow: hidden; font-size: 1rem; font-weight: 400; line-height: 1.8; text-overflow: ellipsis; white-space: nowrap }
}

.glossary-field {
  display: grid;
  gap: 0.3rem;

  > small { color: var(--muted-foreground) }
  .chip [lang="th"] { font-size: 1rem; line-height: 1.6 }
}

@media (width < 56rem) {
  .app { padding-inline: 0.5rem }
  .desk { grid-template-columns: minmax(0, 1fr) }
  .panel { padding-inline: 0.75rem }

  /* The preview follows the copy, and the dictionary comes after it. */
  .side { display: contents }
  .side > :last-child { order: 1 }
}

/* Ticks. Their padding makes them easy to hit, and their margins give that room back, so that the
   lines wrap just as they would without them. */

.tick {
  --reach: 0.36em;
  --ink: color-mix(in srgb, var(--foreground) 32%, transparent);
  position: relative;
  margin-inline: calc(-1 * var(--reach));
  padding: 0.32em var(--reach);
  border-radius: 4px;
  background: radial-gradient(circle closest-side, var(--ink) 85%, transparent) 50% 92% / 3px 3px no-repeat;

  &.break { background: linear-gradient(var(--ink), var(--ink)) 50% 80% / 1px 62% no-repeat }
  &.doubtful { --ink: var(--doubt); z-index: 1 }
  &.by_hand { --ink: var(--by-hand); z-index: 1 }
  &.break:is(.doubtful, .by_hand) { background-size: 2px 86% }

  /* A join is drawn as a proofreader's tie, since a dot could be taken for a Thai vowel. */
  &:not(.break, .sure) {
    background: radial-gradient(farthest-side at 50% 0, transparent 52%, var(--ink) 62% 90%, transparent) 50% 100% / 0.5em 0.27em no-repeat;
  }

  &[role="button"] { cursor: pointer }
  &[role="button"]:is(:hover, :focus-visible) {
    background-color: color-mix(in srgb, var(--ink) 24%, transparent);
    outline-offset: 0;
  }
}

.ticked {
  .name { border-radius: 4px; padding-block: 0.12em; background: var(--name) }
  .unknown { padding-block: 0.12em; background: color-mix(in srgb, var(--doubt) 15%, transparent) }
  .verbatim { color: var(--muted-foreground) }
}

.run.cut {
  border-radius: 4px;
  padding-block: 0.12em;
  background: light-dark(#fde0dc, #571f1a);
  color: light-dark(#a61b0e, #ffb4ab);
}
