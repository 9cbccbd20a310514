@import "stet/look";

@palette { color: #2f6b66 }

:root {
  --font-heading: "Iowan Old Style", "Palatino Linotype", Palatino, Georgia, serif;
  --wall: light-dark(#f3ebdd, #1d2324);
  --paper: #fffcf5;
  --ink: #2b1d19;
}

html, body { background: var(--wall) }

/* The portrait takes what the window's height allows, and the controls stand beside it. */
main {
  display: grid;
  grid-template: "portrait title" auto "portrait controls" 1fr / minmax(0, max(15rem, 100svh - 6rem)) minmax(19rem, 25rem);
  justify-content: center;
  gap: 1rem clamp(1rem, 3vw, 2.5rem);
  padding: 1.25rem;
}

main > header { grid-area: title }
h1 { margin: 0; font-size: 1.7rem; line-height: 1.15; letter-spacing: -0.02em }
main > header p { margin: 0.35rem 0 0 }

.portrait {
  grid-area: portrait;
  align-self: start;
  position: sticky;
  top: 1.25rem;
  container-type: inline-size;
  /* A long caption hangs over the end of the page, and doesn't push the face up. */
  margin: 0 0 -4rem;
  padding: 0.75rem 0.75rem 0;
  border-radius: 4px;
  background: var(--paper);
  color: var(--ink);
  box-shadow: 0 1px 2px #0003, 0 12px 32px -12px #0005;
}

.portrait figcaption {
  display: flex;
  flex-wrap: wrap;
  place-content: center;
  gap: 0 0.6em;
  min-height: 4rem;
  margin: 0;
  color: inherit;
  font: clamp(1rem, 3.4cqw, 1.6rem) / 1.25 var(--font-heading);
  text-align: center;
  overflow-wrap: anywhere;
}

.portrait q { font-style: italic }

/* This line keeps its room while it's empty, so that nothing moves when a pose is held or woken. */
.portrait small {
  flex-basis: 100%;
  height: 1rem;
  color: #6b5a54;
  font: 0.8rem / 1rem var(--font-sans);
  white-space: nowrap;
}

.stage { position: relative; overflow: clip; user-select: none; -webkit-user-select: none }
.stage canvas { display: block; width: 100%; aspect-ratio: 1 }

.handle {
  position: absolute;
  height: auto;
  aspect-ratio: 1;
  translate: -50% -50%;
  border-radius: 50%;
  background: none;
  cursor: grab;
  touch-action: none;
  -webkit-tap-highlight-color: transparent;
}

.handle:active { cursor: grabbing }

@media (hover: hover) {
  .handle:hover:not(:active) { box-shadow: inset 0 0 0 2px #fffb }
}

.controls { grid-area: controls; display: flex; flex-direction: column; gap: 0.9rem }
.controls section { display: grid; gap: 0.5rem; padding-top: 0.75rem; border-top: 1px solid #8884 }
.controls h2 { margin: 0; font-size: 1rem }
.controls :where(button:not(.primary, .plain)) { background: light-dark(var(--paper), #303a3b); box-shadow: 0 0 0 1px #8883 }
.controls :where(button:not(.primary, .plain)):hover { box-shadow: 0 0 0 1px #888 }
.hint { margin: 0; font-size: 0.8rem; opacity: 0.75 }

/* It stays beside the face while the other controls scroll under it. */
.controls .transport {
  grid-template-columns: repeat(4, auto);
  gap: 0.25rem 0.4rem;
  position: sticky;
  top: 0;
  z-index: 1;
  margin-bottom: -0.65rem;
  background: var(--wall);
  box-shadow: 0.5rem 0 var(--wall), -0.5rem 0 var(--wall);
}

.transport ~ section * { scroll-margin-top: 7rem }
.transport button { gap: 0.3rem; padding-inline: 0.4rem }
.transport svg { width: 0.75rem; height: 0.75rem }
.transport > button svg { fill: currentColor }
#record svg, .timeline .recording { color: light-dark(#b92c1f, #ff9d92) }

/* The time keeps its room whatever it says, so that the buttons beside it stay put. */
.timeline { grid-column: 1 / -1; display: grid; grid-template-columns: auto 1fr auto; gap: 0.25rem; align-items: center; padding-bottom: 0.25rem }
.timeline input { grid-column: 1 / -1; width: 100%; min-width: 0 }
.timeline span { font-size: 0.8rem; font-variant-numeric: tabular-nums; text-align: center; white-space: nowrap }
.timeline .recording { font-weight: 600 }

.distances { display: grid; grid-template-columns: 1fr 1fr; gap: 0.25rem 1.25rem }
.distances label { gap: 0 }
.distances span { display: flex; gap: 0.4em; align-items: baseline }
.distances input { width: 100%; min-width: 0 }
.distances span::before { content: ""; width: 0.7em; height: 0.7em; border-radius: 50%; background: var(--enamel) }
.distances small { margin-left: auto }
.magnet-red { --enamel: #dd4436 }
.magnet-blue { --enamel: #3577d4 }
.magnet-yellow { --enamel: #b98408 }
.magnet-green { --enamel: #2f9e63 }

.tricks { display: flex; flex-wrap: wrap; gap: 0.35rem }
.tricks button { border-radius: 1rem }
.tricks [aria-current=true] { background: light-dark(#17151a, #f3ebdd); color: var(--wall) }

.census dl { display: grid; grid-template-columns: 4fr 4fr 3fr 2fr; gap: 0.25rem; margin: 0 }
.census dt { font-size: 0.8rem }
.census dd { margin: 0; white-space: nowrap; font-variant-numeric: tabular-nums }
.census dt + dd { font-size: 1.15rem; font-weight: 600; line-height: 1.2 }

/* The dots are for a high-contrast theme, which overrules the color. */
.caption { position: relative; display: grid; align-items: center }
.caption span { display: none; position: absolute; inset-inline: 0.7rem; opacity: 0.7; pointer-events: none }
.caption.secret input:not(:focus) { color: transparent; -webkit-text-security: disc }
.caption.secret input:not(:focus) + span { display: block }

.ways { display: flex; flex-wrap: wrap; gap: 0.4rem }
.ways button { flex: 1 0 auto }

.unsaved { margin: 0; color: light-dark(#a8261a, #ff9d92); font-size: 0.9rem }

.album {
  display: grid;
  grid-template-columns: repeat(auto-fill, minmax(5.25rem, 1fr));
  gap: 0.6rem;
  margin: 0.25rem 0 0;
  padding: 0;
  list-style: none;
}

.album li { position: relative; padding: 3px; background: var(--paper); box-shadow: 0 1px 3px #0004 }
.album .plain, .album canvas { display: block; width: 100% }
.album canvas { height: auto }
.album .undeveloped { aspect-ratio: 1; background: #d9d2c4 }
.album .delete { position: absolute; top: -0.4rem; right: -0.4rem; border-radius: 50%; scale: 0.85 }

.album .length {
  position: absolute;
  bottom: 1.6rem;
  left: 5px;
  padding: 0 0.3rem;
  border-radius: 3px;
  background: var(--ink);
  color: var(--paper);
  font: 600 0.7rem / 1.5 var(--font-sans);
}

.album small {
  display: block;
  overflow: hidden;
  color: var(--ink);
  font: italic 0.75rem / 1.7 var(--font-heading);
  text-align: center;
  text-overflow: ellipsis;
  white-space: nowrap;
}

/* In their usual corner, toasts would cover the album. */
.toasts { --toasts-inset: auto auto 1rem 1rem }

/* Beside the picture they hang below the skit's buttons, if the window is tall enough. The newest
   is lowest, so that the others don't slide under the pointer when it goes. */
@media not ((max-width: 38rem) or (max-aspect-ratio: 1)) {
  .toasts { --toasts-inset: min(13rem, 100svh - 11rem) 1.25rem auto auto; max-width: 19rem }
  .toasts:popover-open { display: flex; flex-direction: column-reverse }
}

@media (max-width: 38rem), (max-aspect-ratio: 1) {
  main { grid-template: "title" "portrait" "controls" / minmax(0, 44rem); padding: 0.75rem }
  h1 { font-size: 1.4rem }
  .portrait { position: static; margin: 0; padding: 0.4rem 0.4rem 0; scroll-margin-top: 0.75rem }
  .controls .transport { position: static; margin-top: -0.4rem; padding-top: 0; border: none }

  /* There's room for a long caption, so that the buttons under it stay put when it appears. */
  .portrait figcaption { min-height: 4.75rem }
}
