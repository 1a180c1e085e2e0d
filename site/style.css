@import "stet/look";
@import "./layout.css";

@palette { color: #d93a2f; gray: cool }

/* Each view's own rules are in a sheet beside its code. layout.css names the layouts that their
   media queries pick out. */
:root {
  --asphalt: #222e3c;
  --panel: #2c3b4c;
  --well: #1a2430;
  --ink: #1d2b3a;
  --cream: #fbf1dc;
  --soft: #c3cfdb;
  --red: #d0362b;
  --green: #8fe3a8;
  --amber: #ffd76a;
  --alarm: #ffa496;
  --font-size: 16px;
  --radius: 10px;
  --font-heading: Rockwell, "Roboto Slab", Georgia, "DejaVu Serif", serif;
  --font-receipt: ui-monospace, Menlo, Consolas, "DejaVu Sans Mono", monospace;
}

/* The look's buttons, dialogs and tables take their colors from these. */
main.dark {
  --secondary: #4a5d73;
  --background: var(--asphalt);
  --card: var(--panel);
  --popover: var(--panel);
  --muted: var(--panel);
  --accent: #3a4c60;
  --border: #46586d;
  --muted-foreground: var(--soft);
}

.crew-mo { --crew: #ffc24b; }
.crew-dot { --crew: #5fd6cf; }
.crew-gus { --crew: #ff94b4; }

html, body { background: var(--asphalt); color: var(--cream); }

main { min-height: 100dvh; background: var(--asphalt); color: var(--cream); outline: none; }

button.primary {
  padding: 10px 28px;
  border: 0;
  border-radius: 50px;
  background: var(--red);
  color: white;
  font-size: 17px;
  font-weight: 700;
}

button.primary:hover { filter: brightness(1.1); }
button:focus-visible { outline: 2px solid var(--cream); outline-offset: 2px; }

.desk {
  display: grid;
  gap: var(--desk-gap);
  max-width: 940px;
  margin: 0 auto;
  padding: var(--desk-top) 16px var(--desk-bottom);
}

.desk > * { min-width: 0; }

/* Any phone, and sideways. */
@media (max-width: 680px), (max-height: 500px) and (orientation: landscape) {
  .desk { padding-inline: 6px; }
}

/* High-contrast mode drops backgrounds and shadows, so each view's sheet redraws what those showed. */
@media (forced-colors: active) {
  button.primary { border: 3px solid ButtonText; }
}

@media (prefers-reduced-motion: reduce) {
  *, ::before, ::after { animation: none !important; transition: none !important; }
}
