import zlib from "node:zlib";

// The colour of each shape that a PDF from Chromium fills, as "r,g,b". A gradient is "hatched".
export function fillsOf(pdf) {
  const fills = [];
  for (const [, packed] of pdf.toString("latin1").matchAll(/FlateDecode[^>]*>> stream\n(.*?)\nendstream/gs)) {
    const saved = [];
    let colour;
    for (const line of zlib.inflateSync(Buffer.from(packed, "latin1")).toString("latin1").split("\n")) {
      const rgb = line.match(/([\d.]+) ([\d.]+) ([\d.]+) rg$/);
      if (rgb) colour = rgb.slice(1).map(part => Math.round(255 * part)).join();
      else if (line.endsWith(" scn")) colour = "hatched";
      else if (line === "q") saved.push(colour);
      else if (line === "Q") colour = saved.pop();
      else if (line === "f" || line === "f*") fills.push(colour);
    }
  }

  return fills;
}
