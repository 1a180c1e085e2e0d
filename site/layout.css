/* How the window's height is shared, so that the counter and every key show with no scrolling.

   Layout        Width       Height       Picture  Key's height  "In line" in the top bar
   desktop       681 up      741 up       yes      40            no
   laptop        681 up      600 to 740   yes      29            no
   short laptop  681 up      501 to 599   no       29            yes
   phone         up to 680   663 up       yes      42            no
   small phone   up to 680   620 to 662   yes      42            yes
   short phone   up to 680   up to 619    no       28 to 42      yes
   sideways      landscape   up to 500    no       26 to 48      yes

   A phone under 360 wide is a small one at any height from 620 up. Apart from these layouts, the top
   bar takes two rows up to 1040 wide and drops its title up to 560, and a phone's receipt closes up
   its lines up to 740 high. A media query can't use a variable, so each sheet repeats the sizes that
   it needs, under these names.

   To make a key taller, change --key-height, and the picture gives up the room by itself. The heights
   in the table don't follow. Each is about where its layout runs out of room:
   - At 600, a laptop's picture is down to 159 pixels, and the coach's row comes out of that.
   - At 663, a phone's is down to 105, below which its sign is too small to read. At 620 it's 62.
   - At 501, and sideways at 320, the keys are nearly at their least, which keyboard.css sets.
   layout.tests fails if something no longer fits. */
:root {
  /* The other sheets take their sizes from these. */
  --key-height: 40px;
  --key-row-gap: 5px;
  --coach-row: 30px;
  --desk-top: 18px;
  --desk-gap: 10px;
  --desk-bottom: 14px;

  /* These two are measured, with no coach. Change them if top_bar.css or counter.css makes its part
     taller or shorter. */
  --top-bar-height: 52px;
  --counter-height: 211px;

  /* This is left empty under the keys, for text that comes out taller than it was measured. */
  --spare-height: 5px;

  /* The four rows of keys are served first, and the picture gets what they leave. */
  --room-for-keys: calc(
    100dvh - var(--top-bar-height) - var(--desk-top) - var(--counter-height) - var(--desk-gap)
      - 3 * var(--key-row-gap) - var(--desk-bottom) - var(--spare-height)
  );
  --room-for-picture: calc(var(--room-for-keys) - 4 * var(--key-height));
}

/* The top bar has two rows. */
@media (max-width: 1040px) {
  :root { --top-bar-height: 65px; --spare-height: 9px; }
}

/* Laptop and short laptop. The picture needs the room more than the keys do. */
@media (max-height: 740px) and (min-width: 681px) {
  :root { --key-height: 29px; }
}

/* Short laptop. */
@media (max-height: 599px) {
  :root { --desk-bottom: 4px; }
}

/* Any phone. There's room to spare for one more line of advice. The job cards shrink to give the
   coach its row, so --coach-row isn't used. */
@media (max-width: 680px) {
  :root {
    --key-height: 42px;
    --desk-top: 6px;
    --desk-gap: 4px;
    --desk-bottom: 4px;
    --counter-height: 272px;
    --spare-height: 24px;
  }
}

/* Small phone and short phone. The counter closes up by as much as the top bar grows. */
@media (max-width: 680px) and (max-height: 662px), (max-width: 359px) {
  :root { --top-bar-height: 73px; --counter-height: 264px; }
}

/* Short phone. */
@media (max-width: 680px) and (max-height: 619px) {
  :root { --spare-height: 22px; }
}

/* Sideways. */
@media (max-height: 500px) and (orientation: landscape) {
  :root {
    --key-height: 48px;
    --key-row-gap: 4px;
    --coach-row: 22px;
    --desk-top: 5px;
    --desk-gap: 4px;
    --desk-bottom: 6px;
    --top-bar-height: 40px;
    --counter-height: 112px;
    --spare-height: 9px;
  }
}
