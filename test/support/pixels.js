// Measures screenshots, inside the page. Contrast is WCAG's ratio, from 1 to 21.
window.pixels = {
  shots: {},

  async keep(name, base64) {
    const bytes = Uint8Array.from(atob(base64), it => it.charCodeAt(0));
    const picture = await createImageBitmap(new Blob([bytes]));
    this.shots[name] = new OffscreenCanvas(picture.width, picture.height).getContext("2d");
    this.shots[name].drawImage(picture, 0, 0);
  },

  luminances(name, { x, y, width, height }) {
    const box = [x, y, width, height].map(it => Math.round(it * devicePixelRatio));
    const { data } = this.shots[name].getImageData(...box);
    const linear = it => (it <= 10 ? it / 3294.6 : ((it / 255 + 0.055) / 1.055) ** 2.4);
    return Array.from({ length: data.length / 4 }, (_, at) =>
      [0.2126, 0.7152, 0.0722].reduce((sum, share, i) => sum + share * linear(data[at * 4 + i]), 0));
  },

  contrast: (a, b) => (Math.max(a, b) + 0.05) / (Math.min(a, b) + 0.05),

  // Each piece of text that's in view, with how far its ink stands out from the commonest shade.
  texts(selector) {
    const found = [];
    for (const root of document.querySelectorAll(selector)) {
      const nodes = document.createTreeWalker(root, NodeFilter.SHOW_TEXT);
      for (let node; (node = nodes.nextNode()); ) {
        const range = new Range();
        range.selectNode(node);
        const box = range.getClientRects()[0];
        if (!box || !node.data.trim()) continue;
        const top = document.elementFromPoint(box.x + box.width / 2, box.y + box.height / 2);
        if (top !== node.parentElement) continue;

        // The margins are left out, since a border there would pass for ink.
        const [x, y] = [box.x + box.width / 10, box.y + box.height / 5];
        const shades = this.luminances("before", { x, y, width: box.width * 0.8, height: box.height * 0.6 });
        const groups = [...Map.groupBy(shades, it => it).values()];
        const [paper] = groups.reduce((a, b) => (a.length >= b.length ? a : b));
        found.push([node.data, Math.max(...groups.map(([it]) => this.contrast(it, paper)))]);
      }
    }
    return found;
  },

  // The area around this box, in CSS pixels, that has changed by at least this contrast.
  changedArea({ x, y, width, height }, least) {
    const box = { x: x - 4, y: y - 4, width: width + 8, height: height + 8 };
    const [before, after] = ["before", "after"].map(name => this.luminances(name, box));
    return before.filter((it, at) => this.contrast(it, after[at]) >= least).length / devicePixelRatio ** 2;
  },
};
