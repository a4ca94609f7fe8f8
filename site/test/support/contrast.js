// This runs in the built page, and measures how well an element's words stand out.

// The luminance of these colors, painted one over another. A canvas reads any color that CSS can.
function luminanceOf(colors) {
  const pen = new OffscreenCanvas(1, 1).getContext("2d");
  for (const color of colors) {
    pen.fillStyle = color;
    pen.fillRect(0, 0, 1, 1);
  }

  const linear = (part) => (part <= 0.04045 ? part / 12.92 : ((part + 0.055) / 1.055) ** 2.4);
  const [red, green, blue] = [...pen.getImageData(0, 0, 1, 1).data].map((byte) => linear(byte / 255));
  return 0.2126 * red + 0.7152 * green + 0.0722 * blue;
}

// WCAG's ratio, once the element has stopped fading from one color to another.
async function contrastOf(element) {
  await until(() => element.getAnimations().length === 0);
  const behind = [];
  for (let layer = element; layer; layer = layer.parentElement) {
    behind.unshift(getComputedStyle(layer).backgroundColor);
  }

  const both = [behind, [...behind, getComputedStyle(element).color]].map(luminanceOf);
  return (Math.max(...both) + 0.05) / (Math.min(...both) + 0.05);
}
