import zlib from "node:zlib";

// The colour of each shape that a PDF from Chromium fills, as "r,g,b". A gradient is "hatched".
export function fillsOf(pdf) {
  const fills = [];
  for (const [, packed, body] of pdf.toString("latin1").matchAll(/(FlateDecode\n)?\/Length \d+>> stream\n(.*?)\nendstream/gs)) {
    const text = packed ? zlib.inflateSync(Buffer.from(body, "latin1")).toString("latin1") : body;
    const saved = [];
    let colour;
    for (const line of text.split("\n")) {
      const rgb = line.match(/([\d.]+) ([\d.]+) ([\d.]+) rg$/);
      if (rgb) colour = rgb.slice(1).map(part => Math.round(255 * part)).join();
      else if (line.endsWith(" scn")) colour = "hatched";
      else if (line === "q") saved.push(colour);
      else if (line === "Q") colour = saved.pop();
      else if (line === "f" || line === "f*") fills.push(colour);
    }
  }

  return fills;
}
