// These run in the page, so each stands by itself. A colour is "r,g,b".

// Finds every swatch and bar, while the page is on an ordinary screen: whatever has a background
// and nothing in it, or stands for a fate. Each has to keep this colour, which for a fate or a
// shade is the plan's own. Gives the colours that were found.
export function rememberMarks() {
  const rgb = colour => colour.match(/^rgb\((.*)\)$/)?.[1].replaceAll(" ", "");
  window.marks = [];
  for (const element of (document.querySelector("dialog") ?? document.body).querySelectorAll(":not(svg *, input)")) {
    const meaning = [...element.classList].find(name => /^(fate|shade)-/.test(name));
    const { backgroundColor, backgroundImage } = getComputedStyle(element);
    if (element.hasChildNodes() && !meaning) continue;

    // One that's thinner than this may have no pixel to itself.
    if (element.getBoundingClientRect().width < 2 || !element.checkVisibility()) continue;
    const rock = meaning && document.querySelector(`.rock.${meaning}`);
    const colour = backgroundImage === "none" ? rgb(rock ? getComputedStyle(rock).fill : backgroundColor) : "hatched";
    if (colour) window.marks.push({ element, colour });
  }

  return window.marks.map(mark => mark.colour);
}

// What's wrong with the marks and the labels in this picture of the page.
export async function faultsIn(png) {
  const picture = await createImageBitmap(new Blob([Uint8Array.from(atob(png), it => it.charCodeAt(0))]));
  const pen = new OffscreenCanvas(picture.width, picture.height).getContext("2d", { willReadFrequently: true });
  pen.drawImage(picture, 0, 0);

  // The colours in a box, commonest first.
  function coloursIn({ x, y, width, height }) {
    const { data } = pen.getImageData(x, y, Math.ceil(width), Math.ceil(height));
    const counts = new Map();
    for (let i = 0; i < data.length; i += 4) {
      const colour = data.slice(i, i + 3).join();
      counts.set(colour, (counts.get(colour) ?? 0) + 1);
    }

    return [...counts].sort((a, b) => b[1] - a[1]).map(([colour]) => colour);
  }

  // These are WCAG's formulas.
  function contrast(...colours) {
    const [a, b] = colours.map(colour => {
      const [red, green, blue] = colour.match(/[\d.]+/g).map(part => part / 255)
        .map(part => part <= 0.04045 ? part / 12.92 : ((part + 0.055) / 1.055) ** 2.4);
      return 0.2126 * red + 0.7152 * green + 0.0722 * blue + 0.05;
    });

    return Math.max(a / b, b / a);
  }

  const faults = [];
  for (const { element, colour } of window.marks) {
    const seen = coloursIn(element.getBoundingClientRect());
    const shows = colour === "hatched" ? getComputedStyle(element).backgroundImage !== "none" : seen.includes(colour);
    if (!shows) faults.push(`"${element.className}" in "${element.parentElement.className}" is ${seen[0]}, not ${colour}`);
  }

  const texts = document.createTreeWalker(document.querySelector("dialog") ?? document.body, NodeFilter.SHOW_TEXT);
  while (texts.nextNode()) {
    const element = texts.currentNode.parentElement;
    const range = new Range();
    range.selectNode(texts.currentNode);
    const [box] = range.getClientRects();
    if (!box || box.width < 8 || !element.checkVisibility() || element.closest(".sr-only, :disabled")) continue;
    const ink = getComputedStyle(element)[element instanceof SVGElement ? "fill" : "color"];
    const [ground] = coloursIn(box);
    if (contrast(ink, ground) < 4.5) faults.push(`"${texts.currentNode.data}" is ${ink} on ${ground}`);
  }

  return faults;
}
