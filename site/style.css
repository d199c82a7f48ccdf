@import "stet/look";

@palette { color: #1fb5a8 }

:root {
  --radius: 12px;
  --font-sans: ui-rounded, system-ui, sans-serif;
  --font-heading: "Iowan Old Style", Palatino, Georgia, "Liberation Serif", serif;
  --deep: #04202b;
  --foam: #e9f8f5;
  --mist: #a3c9c9;
  --line: rgb(170 230 220 / 0.16);
  --quiet: rgb(170 230 220 / 0.07);
  --gold: #ffd773;
  --good: #7df0b4;
  --bad: #ff9285;
  --clash: #ffb04d;
}

body { background: var(--deep); color: var(--foam) }

/* Writing that a layout has no room for is left for screen readers. A layout hides one of these
   with `--unseen: ;`, and until then none of these lines has a value. */

h1, .ask span, .result, .standing > span > span {
  position: var(--unseen) absolute;
  width: var(--unseen) 1px;
  height: var(--unseen) 1px;
  overflow: var(--unseen) hidden;
  clip-path: var(--unseen) inset(50%);
}

/* The frame. Its parts are stacked, unless one of the layouts below puts them side by side. */

.game {
  display: grid;
  grid-template: "header" auto "touches" auto "main" minmax(0, 1fr) / minmax(0, 1fr);
  height: 100dvh;
  min-height: 32rem;
  background: var(--deep);
  color: var(--foam);
}

.game > header {
  grid-area: header;
  display: flex;
  align-items: center;
  gap: 0.25rem;
  padding: 0.5rem 1rem 0.5rem 1.25rem;
  border-bottom: 1px solid var(--line);
}

h1 {
  min-width: 0;
  margin: 0 1rem 0 0;
  overflow-x: clip;
  font-size: 1.45rem;
  font-style: italic;
  text-overflow: ellipsis;
  white-space: nowrap;
}

.reef-name { border-color: var(--line); background: var(--quiet); white-space: nowrap }
.tools { display: flex; align-items: center; gap: 0.15rem; margin-inline-start: auto }

.game .ghost:hover:enabled { background: rgb(170 230 220 / 0.14) }

.game > main {
  grid-area: main;
  position: relative;
  display: flex;
  flex-direction: column;
  padding: 0.75rem 1rem;
}

.game > main > * { position: relative }

.game > main > canvas {
  position: absolute;
  inset: 0;
  width: 100%;
  height: 100%;
  background: radial-gradient(130% 110% at 55% -10%, #126579, #0a4257 45%, #05283a 90%);
}

/* The seabed is as large as fits in the room that's left. */

.seabed-room { flex: 1; display: grid; place-items: center; container-type: size }

#seabed {
  position: relative;
  width: min(100cqw, 100cqh * var(--shape));
  aspect-ratio: var(--shape);
}

#seabed button {
  position: absolute;
  min-width: 0;
  min-height: 0;
  padding: 0;
  aspect-ratio: 1;
  translate: -50% -50%;
  border-radius: 50%;
  background: none;
  box-shadow: none;
  cursor: pointer;
  -webkit-tap-highlight-color: transparent;
}

#seabed button:hover {
  background: radial-gradient(closest-side, rgb(255 255 255 / 0.18), transparent);
}

#seabed button[aria-pressed="true"] { outline: none }

/* The pad */

.pad {
  align-self: center;
  display: flex;
  align-items: center;
  gap: 0.4rem 0.75rem;
  max-width: 100%;
  padding: 0.5rem 0.6rem 0.5rem 1.1rem;
  border: 1px solid var(--line);
  border-radius: 18px;
  background: rgb(3 24 33 / 0.8);
}

.pad p {
  flex: 0 4 11rem;
  width: 11rem;
  min-width: 8.5rem;
  margin: 0;
  color: var(--mist);
  font-size: 0.875rem;
  line-height: 1.15;
}

.pad strong { color: var(--gold) }
.pad div { display: flex; gap: 0.3rem; min-width: 0 }

.pad button {
  flex-shrink: 1;
  min-width: 0;
  background: rgb(170 230 220 / 0.14);
  width: 2.6rem;
  height: 2.6rem;
  padding: 0;
  font-size: 1rem;
}

.pad .numbers { --key: #f6ecd6 }

.pad .numbers button {
  width: 3.1rem;
  height: 3.1rem;
  border: none;
  background: var(--key);
  color: #0a5f8a;
  font-size: 1.6rem;
  font-weight: 700;
}

.pad .marks { flex: none }

.pad .marks button {
  flex-direction: column;
  gap: 0;
  width: 4.5rem;
  font-size: 0.72rem;
  white-space: nowrap;
}

.pad .limits {
  flex: none;
  width: 3.25rem;
  font-size: 0.72rem;
  line-height: 1.15;
  white-space: normal;
}

.pad .numbers button:hover:enabled { --key: white }
.pad div button[aria-pressed="true"] { background: var(--gold); color: var(--deep) }
.pad button:disabled { opacity: 0.3 }
.onward { column-gap: 0.5rem }
.onward p { flex: initial; width: auto; margin-inline-end: 0.75rem }
.onward .primary { background: var(--good); color: var(--deep); font-weight: 600 }
.onward button { width: auto; height: 3.1rem; padding: 0 1.1rem }

/* The caption has room for all but its longest text, so the reef stays still as it changes. */

.caption {
  display: grid;
  place-content: center;
  gap: 0.15rem;
  flex: none;
  min-height: 5rem;
  text-align: center;
}

.game h2 { font-family: var(--font-heading) }
.caption h2 { margin: 0; font-size: 1.6rem; font-weight: 600; letter-spacing: 0; line-height: 1.15 }
.caption p { margin: 0; color: #c4e4e2; font-size: 0.95rem; line-height: 1.3 }

.caption button {
  height: 1.7rem;
  min-height: 0;
  margin-inline-start: 0.6rem;
  border-color: var(--line);
  background: rgb(3 24 33 / 0.6);
  vertical-align: middle;
}

.caption .limited { color: var(--foam) }
.caption .hint, .tools .ask { color: var(--gold) }
.game .solved { color: var(--good) }
.game .broken { color: var(--bad) }
.game .clash { color: var(--clash) }

/* The touches */

aside { grid-area: touches; display: flex; flex-direction: column; overflow-y: auto }
aside header { display: flex; align-items: baseline; justify-content: space-between }
aside h2 { margin: 0; letter-spacing: 0 }
aside header p { margin: 0; color: var(--mist); font-size: 0.85rem }
aside ol { padding: 0; list-style: none }
aside li { margin: 0 }

button.touch {
  position: relative;
  display: grid;
  width: 100%;
  border: 1px solid var(--line);
  border-radius: var(--radius);
  background: rgb(170 230 220 / 0.04);
  text-align: start;
  transition: background 0.15s, border-color 0.15s;
}

button.touch:hover { background: rgb(170 230 220 / 0.1) }
button.touch[aria-pressed="true"] { border-color: #7fe3ee; background: rgb(60 190 215 / 0.2) }
.touch strong, .standing, .standing > span { display: flex; align-items: center; gap: 0.35rem }
.standing { position: relative; color: var(--mist); font-size: 0.8rem }

.result {
  grid-column: 1 / -1;
  display: flex;
  flex-wrap: wrap;
  align-items: center;
  gap: 0.25rem;
  color: var(--mist);
  font-size: 0.8rem;
}

.tag {
  padding: 0.05rem 0.45rem;
  border-radius: 1rem;
  background: hsl(var(--hue) 45% 24%);
  color: hsl(var(--hue) 100% 87%);
  font-weight: 600;
}

/* Dialogs */

dialog { border: 1px solid var(--line); background: #072c3a; color: var(--foam) }
dialog::backdrop { background: rgb(1 14 20 / 0.65) }
dialog header { display: flex; align-items: center; justify-content: space-between }
dialog h2, dialog h3 { margin: 0; letter-spacing: 0 }
dialog.confirm h2 { margin-bottom: 1rem; font-size: 1.25rem }
.confirm-buttons button:not(.danger) { border-color: var(--line); background: var(--quiet) }

/* The picker's levels get darker as they go deeper. */

.picker section {
  margin: 0.5rem 0 0;
  padding: 0.7rem 0.8rem;
  border: none;
  border-radius: var(--radius);
}

.picker p { margin: 0 0 0.5rem; color: #d2ecea; font-size: 0.85rem }
.depth-pool { background: #136f7d }
.depth-lagoon { background: #0f5670 }
.depth-shelf { background: #0c3c5c }
.depth-trench { background: #0a1d3d }
.reefs { display: grid; grid-template-columns: repeat(8, 1fr); gap: 0.3rem }

.reefs button {
  min-width: 0;
  padding: 0;
  border-color: rgb(255 255 255 / 0.25);
  background: rgb(0 15 25 / 0.35);
}

.reefs button.is-wide { grid-column: span 2 }
.reefs button:hover { background: rgb(255 255 255 / 0.18) }
.reefs button.is-solved { background: var(--good); color: var(--deep) }
.reefs button[aria-current="true"] { border: 2px solid var(--gold) }

/* The rules */

.reminder {
  margin: 0 auto 0.4rem;
  max-width: 34rem;
  color: #c4e4e2;
  font-size: 0.85rem;
  line-height: 1.25;
  text-align: center;
}

.primer {
  margin-top: 1.25rem;
  padding-top: 1rem;
  border-top: 1px solid var(--line);
  color: var(--mist);
  font-size: 0.875rem;
}

.primer h2 { color: var(--foam); font-size: 1rem }
.primer p { margin: 0.4rem 0 }
.primer strong, .reminder strong, .help strong { color: var(--gold); font-weight: 600 }
dialog.help { width: min(40rem, 100vw - 1.5rem); max-width: none }
.help ul { display: grid; gap: 0.5rem; padding-inline-start: 1.1rem }
.help li { margin: 0 }
.help dl { margin-top: 0.5rem }
.help dl, .help dl * { border-color: var(--line) }
.help kbd kbd { background: rgb(170 230 220 / 0.14); color: var(--foam) }

/* The layouts. A window gets the first of these that it matches, and 1rem is usually 16px.

   Layout    Window                                           The touches are
   desktop   over 62rem wide and over 32rem high              a column beside the reef
   tablet    over 46rem wide and over 38rem high              a row above the reef
   sideways  landscape, from 33.75rem wide, up to 38rem high  a row beside the reef
   upright   any other                                        a row above the reef

   The last two are for phones, and each has a small form. A desktop has the primer, a small phone
   has nothing in its place, and the rest have a new player's reminder.

   62rem     Any narrower, and the column of touches would squeeze the pad's buttons.
   32rem     This is the least height of .game, so a shorter window would scroll.
   46rem     Any narrower, and the pad and the toolbar are cramped in one row each.
   38rem     Any shorter, and a tablet's stack would soon leave cells under 20px wide.
   33.75rem  This is 540px. Any narrower, and a reef beside the pad has cells under 20px wide.

   screens.tests tries each side of these, and of the small forms' thresholds. */

/* A desktop. */

@media (width > 62rem) and (height > 32rem) {
  .game { grid-template: "header header" auto "main touches" minmax(0, 1fr) / minmax(0, 1fr) auto }
  aside { width: 19rem; padding: 1rem; border-left: 1px solid var(--line) }
  aside h2 { font-size: 1.25rem }
  aside ol { display: grid; gap: 0.5rem; margin: 0.75rem 0 0 }
  button.touch { grid-template-columns: 1fr auto; gap: 0.4rem; padding: 0.6rem 0.7rem }
  .reminder { display: none }
}

/* A tablet or a phone. The touches are a row of short cards, without their results. */

@media (width <= 62rem), (height <= 32rem) {
  aside { padding: 0.4rem 0.5rem }
  aside header { padding: 0 0.25rem 0.2rem }
  aside h2 { font-size: 1rem }
  aside ol { display: flex; gap: 0.3rem; margin: 0; overflow-x: auto }
  aside li { flex: 1 }

  button.touch {
    grid-template-columns: 1fr;
    justify-items: center;
    gap: 0.1rem;
    padding: 0.3rem 0.25rem;
    font-size: 0.85rem;
  }

  .result { --unseen: ; }
  .primer { display: none }
}

/* The narrowest tablets and desktops. With its buttons for marks, the pad needs about 50rem for one
   row, and a desktop's column of touches takes 19rem more. With less, the prompt goes above. */

@media (46rem < width <= 50rem) and (height > 38rem),
    (62rem < width <= 68rem) and (height > 32rem) {
  .pad:has(.marks) { flex-wrap: wrap; padding-inline: 0.6rem }
  .pad:has(.marks) p { flex: 1 0 100%; text-align: center }
  .pad:has(.marks) :is(.numbers, .bounds) { flex: 1 }
}

/* A phone, which is any window that's too small for a desktop or a tablet. Either way up, the
   writing is smaller, icons stand in for words, and the pad has two rows. */

@media (width <= 46rem), (height <= 32rem), (width <= 62rem) and (height <= 38rem) {
  .game > header { row-gap: 0.1rem }
  h1 { margin: 0; font-size: 1.05rem; text-align: center }
  .reef-name { padding-inline: 0.6rem; font-size: 0.9rem }
  .tools { gap: 0 }
  .tools button { width: 2.1rem; min-width: 0; padding: 0 }
  .ask span, .standing > span > span { --unseen: ; }
  .touch strong svg { display: none }
  .help { font-size: 0.9rem }

  .caption { padding: 0 0.4rem }
  .caption h2 { font-size: 1rem }
  .caption p { font-size: 0.82rem }

  /* The prompt shares the pad's first row with the marks and Note limits. */
  .pad { flex-wrap: wrap; justify-content: center; gap: 0.3rem; width: 100% }

  .pad p {
    order: -2;
    flex: 1 0 calc(100% - 3.5rem);
    min-width: 0;
    font-size: 0.82rem;
    text-align: center;
  }

  .pad:has(.marks) p { flex-basis: calc(100% - 12.5rem) }
  .pad div { flex: 1 0 45%; gap: 0.2rem }
  .pad div button, .pad .numbers button { flex: 1; width: 0 }
  .pad .bounds button { font-size: 0.85rem }
  .pad .marks { order: -1; flex: 0 0 8.6rem }
  .pad .limits { order: -1; width: 3rem }
  .pad .marks button, .pad .limits { height: 2.25rem }
  .onward p { flex-basis: 100% }
  .onward button { height: 2.75rem }

  /* Seven cards or more shrink until they fit in their row. */
  aside { container-type: inline-size }
  aside ol:has(li:nth-child(7)) { gap: 0.1rem }
  ol:has(li:nth-child(7)) .touch { padding-inline: 0; font-size: clamp(0.65rem, 3.5cqw, 0.85rem) }
  ol:has(li:nth-child(7)) .standing { gap: 0; font-size: clamp(0.6rem, 3.3cqw, 0.8rem) }

  /* Upright. */

  @media (orientation: portrait), (width < 33.75rem), (height > 38rem) {
    .game > header { padding: 0.35rem 0.5rem 0.25rem }
    .game > main { padding: 0 0.25rem 0.4rem }
    .caption { min-height: 6.2rem }
    .pad { padding: 0.4rem }
    .pad :is(.numbers, .bounds) button { height: 2.75rem }

    /* Unless the phone is small, the title has a row of its own. */
    @media (height >= 46rem), (width >= 22.5rem) and (height >= 40rem),
        (orientation: landscape) and (height > 38rem) {
      .game > header { flex-wrap: wrap }
      h1 { flex-basis: 100% }
    }
  }

  /* Sideways. The reef has the whole height, and the rest goes beside it. */

  @media (orientation: landscape) and (width >= 33.75rem) and (height <= 38rem) {
    .game {
      grid-template:
        "header header" auto
        "reef touches" auto
        "reef caption" minmax(min-content, 1fr)
        "reef pad" auto
        / minmax(0, 1fr) min(23rem, 56%);
      min-height: 0;
    }

    .game > header { padding: 0.1rem 0.5rem }
    h1 { margin-inline: 0.25rem 0.75rem }
    aside { position: relative; padding: 0.2rem 0.25rem 0 0 }

    .game > main {
      grid-area: 2 / 1 / -1 / -1;
      display: grid;
      grid-template: subgrid / subgrid;
      padding: 0 0.25rem 0.25rem;
    }

    .seabed-room { grid-area: reef }
    .caption { grid-area: caption; min-height: 0 }
    .pad { grid-area: pad; padding: 0.3rem }
    .pad :is(.numbers, .bounds) button { height: 2.4rem }

    /* Unless the phone is small, a new player's reminder takes a strip from under the reef. The
       strip has room for two lines, or for three where the window is under 50rem wide. */
    .reminder { grid-area: pad / reef; align-self: end; margin: 0 0.25rem; font-size: 0.72rem }

    @media (41rem <= width < 50rem) {
      main:has(.reminder) .seabed-room { margin-bottom: 2.75rem }
    }

    @media (width >= 50rem) {
      main:has(.reminder) .seabed-room { margin-bottom: 1.9rem }
    }
  }

  /* Small, either way up. The title and the reminder give way, and the writing is smaller still.
     Upright, they need 360 by 640px, which is 22.5 by 40rem. On a narrower phone the toolbar wraps,
     so they need 46rem. Sideways they're given 41rem, since toward the narrow end the title would
     be cut short, and the reminder would outgrow its strip. */

  @media (orientation: portrait) and (height < 40rem), (width < 22.5rem) and (height < 46rem),
      (width < 41rem) and (height <= 38rem) {
    h1 { --unseen: ; }
    .reminder { display: none }
    .game > header { padding: 0.1rem 0.25rem }
    .tools { min-width: 0 }
    .tools button { flex-shrink: 1 }
    aside { padding-block: 0.15rem }
    aside header { padding-bottom: 0.1rem; line-height: 1.15 }
    button.touch { padding-block: 0.15rem }
    .caption { padding-inline: 0.1rem }
    .caption h2 { font-size: 0.875rem }
    .caption p { font-size: 0.78rem; line-height: 1.2 }
    .caption button { height: 1.5rem; padding-block: 0; font-size: inherit }
    .pad p { font-size: 0.72rem }
  }
}

/* A high-contrast theme can't recolor the picture, so that keeps its own water and its unseen
   buttons. All else is in the theme's colors. */

@media (forced-colors: active) {
  .game > main > canvas, #seabed button { forced-color-adjust: none }
  #seabed button { border: none }
  aside, .caption, .reminder, .pad { background: Canvas }
  .caption { border-radius: var(--radius) }

  .game :is(button.touch, .pad div button)[aria-pressed="true"], .game .reefs button.is-solved {
    forced-color-adjust: none;
    border-color: CanvasText;
    outline-color: CanvasText;
    background: Highlight;
    color: HighlightText;
  }

  .game .touch[aria-pressed="true"] * { background: none; color: inherit }
}
