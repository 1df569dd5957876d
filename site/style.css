@import "stet/look";

/* The gold of a telescope's mirrors. It's always night here, so index.html asks for the dark look. */
@palette { color: #f2b93b; gray: cool }

/* The light colors are for paper. */
:root {
  --background: light-dark(#fff, #0b1023);
  --card: light-dark(#fff, #121933);
  --popover: light-dark(#fff, #161e3c);
  --muted: light-dark(#f3f4f8, #1c2547);
  --secondary: light-dark(#eef0f6, #1f284d);
  --accent: light-dark(#eef0f6, #222c53);
  --border: light-dark(#dfe2ec, #273158);
  --night: #060917;
  --starlight: #fff3d1;
  --dimmer: #9aa7d6;
  --brighter: #5eead4;
  --hexagon: polygon(25% 0, 75% 0, 100% 50%, 75% 100%, 25% 100%, 0 50%);
}

/* Each seat's mirrors have a color. Spots of light never do, until the game is over. */
.seat-0 { --seat: #f5c451 }
.seat-1 { --seat: #6fd3f2 }
.seat-2 { --seat: #f590b8 }
.seat-3 { --seat: #8fe3a0 }
.seat-4 { --seat: #b9a4ff }
.seat-5 { --seat: #ff9d6b }

/* What players write may be long, with nowhere to break a line. */
.card, dialog, hgroup { overflow-wrap: anywhere }

/* A whole game takes the focus only so that its shortcuts are heard, with no ring or scrolling. */
#game { outline: none; scroll-margin-top: 100vh }

/* A card's title, with a button at its end. */
.heading { display: flex; justify-content: space-between; align-items: center }
.heading .ghost { flex: none; color: var(--muted-foreground) }

/* A form that's one field and its button. */
.one-line { display: flex; flex-flow: row wrap; gap: 0.4rem; align-items: start }
.one-line > div:first-child { flex: 1 1 0; min-width: 0 }
.one-line input { width: 100% }

.account { display: flex; gap: 0.5rem; align-items: center; color: inherit; text-decoration: none }
.account .wide-only { max-width: 12rem; overflow: hidden; text-overflow: ellipsis; white-space: nowrap }

.sign-in { width: 100%; max-width: 24rem; margin-inline: auto }
.signed-out { visibility: hidden }
.sign-in-again { width: 26rem; border: 0; background: none; box-shadow: none }
.sign-in-again[open] { display: grid; gap: 1rem }
.sign-in-again > .row { order: -1 }
.sign-in-again::backdrop { background: var(--background) }
fieldset[name=code] { display: contents }
