// Runs before the page does, and reads the screenshots that contrast.py takes of it.
const camera = {
  picture: null,

  // Ends what's passing, and stops what goes round, so that only the theme changes a picture.
  async hold_still() {
    for (let frame = 0; frame < 2; frame++) await new Promise(requestAnimationFrame)
    for (const motion of document.getAnimations()) {
      if (motion.effect.getTiming().iterations < Infinity) motion.finish()
      else motion.pause()
    }
  },

  async develop(png) {
    const image = await createImageBitmap(new Blob([Uint8Array.from(atob(png), byte => byte.charCodeAt(0))]))
    const pen = new OffscreenCanvas(image.width, image.height).getContext("2d")
    pen.drawImage(image, 0, 0)
    this.picture = pen.getImageData(0, 0, image.width, image.height)
  },

  // It leaves out any match that's too thin to have a pixel of its own.
  colors(selector) {
    return [...document.querySelectorAll(selector)].flatMap(element => {
      const box = element.getBoundingClientRect()
      if (box.height < 3) return []
      const dot = parseFloat(getComputedStyle(element, "::before").width)
      const x = box.x + (dot ? parseFloat(getComputedStyle(element).paddingLeft) + dot / 2 : box.width / 2)
      const at = 4 * (Math.floor(box.y + box.height / 2) * this.picture.width + Math.floor(x))
      return `rgb(${this.picture.data.slice(at, at + 3).join(", ")})`
    })
  },
}
