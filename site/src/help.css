.help { width: min(100% - 20px, 580px); max-width: none; color: var(--cream); font-size: 15px; }

h2 { font: italic 700 26px var(--font-heading); }
h2:focus { outline: none; }

figure { padding: 12px 18px; border-radius: 10px; background: #fffdf6; }
figure :global(svg) { max-width: 400px; }
figcaption { margin-top: 6px; color: var(--ink); font-size: 14px; }

ul { display: grid; gap: 8px; padding: 0; color: var(--soft); list-style: none; }
li { margin: 0; }
b { color: var(--cream); }

.key-guide { display: flex; flex-wrap: wrap; gap: 4px 18px; color: var(--soft); }
