@import "stet/look";

@palette { color: #1fb5a8 }

:root {
  --radius: 12px;
  --font-sans: ui-rounded, system-ui, sans-serif;
  --font-heading: "Iowan Old Style", Palatino, Georgia, "Liberation Serif", serif;
  --deep: #04202b;
  --foam: #e9f8f5;
  --mist: #a3c9c9;
  --line: rgb(170 230 220 / 0.16);
  --gold: #ffd773;
  --good: #7df0b4;
  --bad: #ff9285;
  --clash: #ffb04d;
}

body { background: var(--deep); color: var(--foam) }

/* The frame */

.game {
  display: grid;
  grid-template: "header header" auto "main touches" minmax(0, 1fr) / minmax(0, 1fr) auto;
  height: 100dvh;
  min-height: 32rem;
  background: var(--deep);
  color: var(--foam);
}

.game > header {
  grid-area: header;
  display: flex;
  align-items: center;
  gap: 0.25rem;
  padding: 0.5rem 1rem 0.5rem 1.25rem;
  border-bottom: 1px solid var(--line);
}

h1 {
  min-width: 0;
  margin: 0 1rem 0 0;
  overflow-x: clip;
  font-size: 1.45rem;
  font-style: italic;
  text-overflow: ellipsis;
  white-space: nowrap;
}

.tools { display: flex; align-items: center; gap: 0.15rem; margin-inline-start: auto }

.game .ghost:hover:enabled { background: rgb(170 230 220 / 0.14) }

.game > main {
  grid-area: main;
  position: relative;
  display: flex;
  flex-direction: column;
  padding: 0.75rem 1rem;
}

.game > main > * { position: relative }

.game > main > canvas {
  position: absolute;
  inset: 0;
  width: 100%;
  height: 100%;
  background: radial-gradient(130% 110% at 55% -10%, #126579, #0a4257 45%, #05283a 90%);
}

/* The seabed is as large as fits in the room that's left. */

.seabed-room { flex: 1; display: grid; place-items: center; container-type: size }

#seabed {
  position: relative;
  width: min(100cqw, 100cqh * var(--shape));
  aspect-ratio: var(--shape);
}

#seabed button {
  position: absolute;
  min-width: 0;
  min-height: 0;
  padding: 0;
  aspect-ratio: 1;
  translate: -50% -50%;
  border-radius: 50%;
  background: none;
  box-shadow: none;
  cursor: pointer;
  -webkit-tap-highlight-color: transparent;
}

#seabed button:hover {
  background: radial-gradient(closest-side, rgb(255 255 255 / 0.18), transparent);
}

#seabed button[aria-pressed="true"] { outline: none }

/* The pad */

.pad {
  align-self: center;
  display: flex;
  align-items: center;
  gap: 0.4rem 0.75rem;
  max-width: 100%;
  padding: 0.5rem 0.6rem 0.5rem 1.1rem;
  border: 1px solid var(--line);
  border-radius: 18px;
  background: rgb(3 24 33 / 0.8);
}


.pad p {
  flex: 0 4 11rem;
  width: 11rem;
  min-width: 8.5rem;
  margin: 0;
  color: var(--mist);
  font-size: 0.875rem;
  line-height: 1.15;
}

.pad strong { color: var(--gold) }
.pad div { display: flex; gap: 0.3rem; min-width: 0 }

.pad button {
  flex-shrink: 1;
  min-width: 0;
  background: rgb(170 230 220 / 0.14);
  width: 2.6rem;
  height: 2.6rem;
  padding: 0;
  font-size: 1rem;
}

.pad .numbers { --key: #f6ecd6 }

.pad .numbers button {
  width: 3.1rem;
  height: 3.1rem;
  border: none;
  background: var(--key);
  color: #0a5f8a;
  font-size: 1.6rem;
  font-weight: 700;
}

.pad .marks { flex: none }

.pad .marks button {
  flex-direction: column;
  gap: 0;
  width: 4.5rem;
  font-size: 0.72rem;
  white-space: nowrap;
}

.pad .limits {
  flex: none;
  width: 3.25rem;
  font-size: 0.72rem;
  line-height: 1.15;
  white-space: normal;
}

.pad .numbers button:hover:enabled { --key: white }
.pad div button[aria-pressed="true"] { background: var(--gold); color: var(--deep) }
.pad button:disabled { opacity: 0.3 }
.onward { column-gap: 0.5rem }
.onward p { flex: initial; width: auto; margin-inline-end: 0.75rem }
.onward .primary { background: var(--good); color: var(--deep); font-weight: 600 }
.onward button { width: auto; height: 3.1rem; padding: 0 1.1rem }

/* The caption has room for all but its longest text, so the reef stays still as it changes. */

.caption {
  display: grid;
  place-content: center;
  gap: 0.15rem;
  flex: none;
  min-height: 5rem;
  text-align: center;
}

.game h2 { font-family: var(--font-heading) }
.caption h2 { margin: 0; font-size: 1.6rem; font-weight: 600; letter-spacing: 0; line-height: 1.15 }
.caption p { margin: 0; color: #c4e4e2; font-size: 0.95rem; line-height: 1.3 }

.caption button {
  height: 1.7rem;
  min-height: 0;
  margin-inline-start: 0.6rem;
  border-color: var(--line);
  background: rgb(3 24 33 / 0.6);
  vertical-align: middle;
}

.caption .limited { color: var(--foam) }
.caption .hint, .tools .ask { color: var(--gold) }
.game .solved { color: var(--good) }
.game .broken { color: var(--bad) }
.game .clash { color: var(--clash) }

/* The touches */

aside {
  grid-area: touches;
  display: flex;
  flex-direction: column;
  width: 19rem;
  padding: 1rem;
  overflow-y: auto;
  border-left: 1px solid var(--line);
}

aside header { display: flex; align-items: baseline; justify-content: space-between }
aside h2 { margin: 0; font-size: 1.25rem; letter-spacing: 0 }
aside header p { margin: 0; color: var(--mist); font-size: 0.85rem }
aside ol { display: grid; gap: 0.5rem; margin: 0.75rem 0 0; padding: 0; list-style: none }
aside li { margin: 0 }

button.touch {
  position: relative;
  display: grid;
  grid-template-columns: 1fr auto;
  gap: 0.4rem;
  width: 100%;
  padding: 0.6rem 0.7rem;
  border: 1px solid var(--line);
  border-radius: var(--radius);
  background: rgb(170 230 220 / 0.04);
  text-align: start;
  transition: background 0.15s, border-color 0.15s;
}

button.touch:hover { background: rgb(170 230 220 / 0.1) }
button.touch[aria-pressed="true"] { border-color: #7fe3ee; background: rgb(60 190 215 / 0.2) }
.touch strong, .standing, .standing > span { display: flex; align-items: center; gap: 0.35rem }
.standing { position: relative; color: var(--mist); font-size: 0.8rem }

.result {
  grid-column: 1 / -1;
  display: flex;
  flex-wrap: wrap;
  align-items: center;
  gap: 0.25rem;
  color: var(--mist);
  font-size: 0.8rem;
}

.tag {
  padding: 0.05rem 0.45rem;
  border-radius: 1rem;
  background: hsl(var(--hue) 45% 24%);
  color: hsl(var(--hue) 100% 87%);
  font-weight: 600;
}

/* Dialogs */

dialog { border: 1px solid var(--line); background: #072c3a; color: var(--foam) }
dialog::backdrop { background: rgb(1 14 20 / 0.65) }
dialog header { display: flex; align-items: center; justify-content: space-between }
dialog h2, dialog h3 { margin: 0; letter-spacing: 0 }
dialog.confirm h2 { margin-bottom: 1rem; font-size: 1.25rem }
.reef-name { white-space: nowrap }

.reef-name, .confirm-buttons button:not(.danger) {
  border-color: var(--line);
  background: rgb(170 230 220 / 0.07);
}

/* The picker's levels get darker as they go deeper. */

.picker section {
  margin: 0.5rem 0 0;
  padding: 0.7rem 0.8rem;
  border: none;
  border-radius: var(--radius);
}

.picker p { margin: 0 0 0.5rem; color: #d2ecea; font-size: 0.85rem }
.depth-pool { background: #136f7d }
.depth-lagoon { background: #0f5670 }
.depth-shelf { background: #0c3c5c }
.depth-trench { background: #0a1d3d }
.reefs { display: grid; grid-template-columns: repeat(8, 1fr); gap: 0.3rem }

.reefs button {
  min-width: 0;
  padding: 0;
  border-color: rgb(255 255 255 / 0.25);
  background: rgb(0 15 25 / 0.35);
}

.reefs button.is-wide { grid-column: span 2 }
.reefs button:hover { background: rgb(255 255 255 / 0.18) }
.reefs button.is-solved { background: var(--good); color: var(--deep) }
.reefs button[aria-current="true"] { border: 2px solid var(--gold) }

/* The rules */

.reminder {
  display: none;
  margin: 0 auto 0.4rem;
  max-width: 34rem;
  color: #c4e4e2;
  font-size: 0.85rem;
  line-height: 1.25;
  text-align: center;
}

.primer {
  margin-top: 1.25rem;
  padding-top: 1rem;
  border-top: 1px solid var(--line);
  color: var(--mist);
  font-size: 0.875rem;
}

.primer h2 { color: var(--foam); font-size: 1rem }
.primer p { margin: 0.4rem 0 }
.primer strong, .reminder strong, .help strong { color: var(--gold); font-weight: 600 }
dialog.help { width: min(40rem, 100vw - 1.5rem); max-width: none }
.help ul { display: grid; gap: 0.5rem; padding-inline-start: 1.1rem }
.help li { margin: 0 }
.help dl { margin-top: 0.5rem }
.help dl, .help dl * { border-color: var(--line) }
.help kbd kbd { background: rgb(170 230 220 / 0.14); color: var(--foam) }

/* On a narrow screen, the touches become a row above the reef. */

@media (max-width: 62rem), (max-height: 32rem) {
  .game { grid-template: "header" auto "touches" auto "main" minmax(0, 1fr) / minmax(0, 1fr) }
  aside { width: auto; padding: 0.4rem 0.5rem; border: none }
  .primer { display: none }
  .result { position: absolute; width: 1px; height: 1px; overflow: hidden; clip-path: inset(50%) }
  .reminder { display: block }
  aside header { padding: 0 0.25rem 0.2rem }
  aside h2 { font-size: 1rem }
  aside ol { display: flex; gap: 0.3rem; margin: 0; overflow-x: auto }
  aside li { flex: 1 }

  button.touch {
    grid-template-columns: 1fr;
    justify-items: center;
    gap: 0.1rem;
    padding: 0.3rem 0.25rem;
    font-size: 0.85rem;
  }
}

/* Where one row is too short for all of the pad, its prompt goes above the buttons. */

@media (46rem < width <= 50rem) and (height > 38rem),
    (62rem < width <= 68rem) and (height > 32rem) {
  .pad:has(.marks) { flex-wrap: wrap; padding-inline: 0.6rem }
  .pad:has(.marks) p { flex: 1 0 100%; text-align: center }
  .pad:has(.marks) :is(.numbers, .bounds) { flex: 1 }
}

@media (max-width: 46rem), (max-height: 32rem), (max-width: 62rem) and (max-height: 38rem) {
  .game > header { flex-wrap: wrap; padding: 0.35rem 0.5rem 0.25rem; row-gap: 0.1rem }
  h1 { flex-basis: 100%; margin: 0; font-size: 1.05rem; text-align: center }
  .tools { gap: 0 }
  .reef-name { padding-inline: 0.6rem; font-size: 0.9rem }
  .help { font-size: 0.9rem }
  .tools button { width: 2.1rem; min-width: 0; padding: 0 }

  .ask span, .touch strong svg, .standing > span > span {
    position: absolute;
    width: 1px;
    overflow: hidden;
    clip-path: inset(50%);
  }

  .game > main { padding: 0 0.25rem 0.4rem }
  .caption { min-height: 6.2rem; padding: 0 0.4rem }
  .caption h2 { font-size: 1rem }
  .caption p { font-size: 0.82rem }
  .pad { flex-wrap: wrap; justify-content: center; gap: 0.3rem; width: 100%; padding: 0.4rem }

  .pad p {
    order: -2;
    flex: 1 0 calc(100% - 3.5rem);
    min-width: 0;
    font-size: 0.82rem;
    text-align: center;
  }

  .pad:has(.marks) p { flex-basis: calc(100% - 12.5rem) }
  .onward p { flex-basis: 100% }
  .pad div { flex: 1 0 45%; gap: 0.2rem }
  .pad div button, .pad .numbers button { flex: 1; width: 0; height: 2.75rem }
  .pad .bounds button { font-size: 0.85rem }
  .pad .marks { order: -1; flex: 0 0 8.6rem }
  .pad .limits { order: -1; width: 3rem }
  .pad .marks button, .pad .limits { height: 2.25rem }
  .onward button { height: 2.75rem }

  /* Seven cards or more shrink until they fit in their row. */
  aside { container-type: inline-size }
  aside ol:has(li:nth-child(7)) { gap: 0.1rem }
  ol:has(li:nth-child(7)) .touch { padding-inline: 0; font-size: clamp(0.65rem, 3.5cqw, 0.85rem) }
  ol:has(li:nth-child(7)) .standing { gap: 0; font-size: clamp(0.6rem, 3.3cqw, 0.8rem) }
}

/* On a phone that's held sideways, the reef has the whole height, and the rest goes beside it. */

@media (orientation: landscape) and (min-width: 33.75rem)
    and ((max-height: 32rem) or ((max-width: 62rem) and (max-height: 38rem))) {
  .game {
    grid-template:
      "header header" auto
      "reef touches" auto
      "reef caption" minmax(min-content, 1fr)
      "reef pad" auto
      / minmax(0, 1fr) min(23rem, 56%);
    min-height: 0;
  }

  .game > header { flex-wrap: nowrap; padding-block: 0.1rem }
  h1 { flex-basis: auto; margin-inline: 0.25rem 0.75rem }
  aside { position: relative; padding: 0.2rem 0.25rem 0 0 }

  .game > main {
    grid-area: 2 / 1 / -1 / -1;
    display: grid;
    grid-template: subgrid / subgrid;
    padding-bottom: 0.25rem;
  }

  .seabed-room { grid-area: reef }
  .caption { grid-area: caption; min-height: 0 }
  .pad { grid-area: pad; padding: 0.3rem }
  .pad div button, .pad .numbers button { height: 2.4rem }

  /* A new player's reminder takes a strip from under the reef. */
  .reminder { grid-area: pad / reef; align-self: end; margin: 0 0.25rem; font-size: 0.72rem }
  main:has(.reminder) .seabed-room { margin-bottom: 1.9rem }

  @media (width < 50rem) {
    main:has(.reminder) .seabed-room { margin-bottom: 2.75rem }
  }
}

/* On the smallest phones, the title and the reminder give way, and the writing is smaller. */

@media (orientation: portrait) and ((height < 40rem) or ((width < 22.5rem) and (height < 46rem))),
    (width < 41rem) and (height <= 38rem) {
  h1 { position: absolute; width: 1px; overflow: hidden; clip-path: inset(50%) }
  .game > header { flex-wrap: nowrap; padding: 0.1rem 0.25rem }
  .tools { min-width: 0 }
  .tools button { flex-shrink: 1 }
  aside { padding-block: 0.15rem }
  aside header { padding-bottom: 0.1rem; line-height: 1.15 }
  button.touch { padding-block: 0.15rem }
  .caption { padding-inline: 0.1rem }
  .caption h2 { font-size: 0.875rem }
  .caption p { font-size: 0.78rem; line-height: 1.2 }
  .caption button { height: 1.5rem; padding-block: 0; font-size: inherit }
  .pad p { font-size: 0.72rem }
  .reminder { display: none }
  main:has(.reminder) .seabed-room { margin: 0 }
}

/* A high-contrast theme can't recolor the picture, so that keeps its own water and its unseen
   buttons. All else is in the theme's colors. */

@media (forced-colors: active) {
  .game > main > canvas, #seabed button { forced-color-adjust: none }
  #seabed button { border: none }
  aside, .caption, .reminder, .pad { background: Canvas }
  .caption { border-radius: var(--radius) }

  .game :is(button.touch, .pad div button)[aria-pressed="true"], .game .reefs button.is-solved {
    forced-color-adjust: none;
    border-color: CanvasText;
    outline-color: CanvasText;
    background: Highlight;
    color: HighlightText;
  }

  .game .touch[aria-pressed="true"] * { background: none; color: inherit }
}
