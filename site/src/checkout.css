.checkout { display: flex; align-items: center; justify-content: center; gap: 12px 48px; }

/* The mask tears the paper's lower edge into teeth. */
.paper {
  flex: 0 1 430px;
  min-width: 0;
  padding: 10px 22px 20px;
  background: #fffdf6;
  color: var(--ink);
  font: 14px var(--font-receipt);
  text-transform: uppercase;
  mask: conic-gradient(from -45deg at bottom, #0000, #000 1deg 89deg, #0000 90deg) 50% / 14px 100%;
  rotate: -1deg;
  animation: print 0.7s steps(14);
}

.entry { display: flex; justify-content: space-between; gap: 12px; margin: 0; padding: 6px 0; }
.entry :last-child { text-align: right; }
.heading { font-weight: 700; }
.phrase { padding: 2px 0 9px; border-top: 2px dashed #c9c6bb; }
.lesson { margin: 0; padding: 6px 0; border-top: 2px dashed #c9c6bb; font-weight: 700; text-transform: none; }
.total { border-top: 2px solid var(--ink); font-size: 20px; font-weight: 700; }

.total.coached { align-items: center; }
.total.coached :first-child { font-size: 0.7em; }

.outcome { flex: 0 1 310px; }
h2 { margin: 0; color: var(--cream); font: italic 700 30px/1.15 var(--font-heading); }
.outcome p { margin: 10px 0 20px; color: var(--soft); }

@keyframes print {
  from { clip-path: inset(100% 0 0); translate: 0 -100%; }
  to { clip-path: inset(0); }
}

/* Any phone. */
@media (max-width: 680px) {
  .checkout { flex-direction: column; }
  .paper { flex: none; width: min(100% - 16px, 400px); padding: 4px 14px 12px; font-size: 12px; }
  .total { font-size: 16px; }
  .outcome { flex: none; text-align: center; }
  h2 { font-size: 22px; }
  .outcome p { margin: 2px 8px 10px; font-size: 14px; }
}

/* On all but a tall phone, and sideways, the lines close up to make room for the lesson and the
   coach's price. */
@media (max-width: 680px) and (max-height: 740px), (max-height: 500px) and (orientation: landscape) {
  .checkout { row-gap: 6px; }
  .entry, .lesson { padding: 2px 0; line-height: 1.25; }
  .phrase { padding-bottom: 3px; }
}

/* Sideways. */
@media (max-height: 500px) and (orientation: landscape) {
  .checkout { flex-direction: row; gap: 24px; }
  .paper { flex: 0 1 330px; padding: 2px 14px 10px; font-size: 12px; }
  .total { font-size: 16px; }
  .outcome { flex: 0 1 260px; text-align: left; }
  h2 { font-size: 22px; }
  .outcome p { margin: 4px 0 12px; font-size: 14px; }
}
