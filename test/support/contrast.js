// Measures what's really drawn, from screenshots.

async function luminances(png) {
  const bytes = Uint8Array.from(atob(png), letter => letter.charCodeAt(0))
  const picture = await createImageBitmap(new Blob([bytes]))
  const context = new OffscreenCanvas(picture.width, picture.height).getContext("2d")
  context.drawImage(picture, 0, 0)
  const linear = value => (value <= 10 ? value / 3294.6 : ((value / 255 + 0.055) / 1.055) ** 2.4)

  // Gives the luminance of each pixel in a box, or on its edge.
  return box => {
    const [left, top] = [Math.floor(box.left), Math.floor(box.top)]
    const { data } = context.getImageData(left, top, box.right - left + 1, box.bottom - top + 1)
    return Array.from({ length: data.length / 4 }, (_, index) => {
      const [red, green, blue] = [...data.subarray(4 * index, 4 * index + 3)].map(linear)
      return 0.2126 * red + 0.7152 * green + 0.0722 * blue
    })
  }
}

function contrast(one, other) {
  return (Math.max(one, other) + 0.05) / (Math.min(one, other) + 0.05)
}

// How many of each match's pixels differ by 3 to 1 from what's behind it, and how many it has.
async function plainPixels(selector, withMatches, withoutMatches) {
  const [drawn, behind] = [await luminances(withMatches), await luminances(withoutMatches)]
  const laidOut = [...document.querySelectorAll(selector)].filter(it => it.checkVisibility())
  return laidOut.map(element => {
    const around = element.getBoundingClientRect()
    const box = new DOMRect(around.x - 1, around.y - 1, around.width + 1, around.height + 1)
    const [front, back] = [drawn(box), behind(box)]
    return [front.filter((pixel, index) => contrast(pixel, back[index]) >= 3).length, front.length]
  })
}

// The texts inside the matches in which no two pixels differ by 4.5 to 1.
async function faintTexts(selector, except, png) {
  const drawn = await luminances(png)
  const walker = document.createTreeWalker(document.body, NodeFilter.SHOW_TEXT)
  const faint = []
  while (walker.nextNode()) {
    const { parentElement, data } = walker.currentNode
    if (!data.trim() || !parentElement.closest(selector) || parentElement.closest(except)) continue
    const range = new Range()
    range.selectNode(walker.currentNode)
    const box = range.getBoundingClientRect()
    if (box.width < 2) continue
    const pixels = drawn(new DOMRect(box.x + 1, box.y + 2, box.width - 2, box.height - 4))
    if (contrast(Math.min(...pixels), Math.max(...pixels)) < 4.5) faint.push(data)
  }

  return faint
}
