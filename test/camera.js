// Runs before the page does, and reads the screenshots that contrast.py takes of it.
const camera = {
  picture: null,
  whole_picture: null,
  cues: new Map(),
  left_out: [],

  // `x` and `y` say where in the window it was taken.
  async develop(png, { x, y }) {
    const image = await createImageBitmap(new Blob([Uint8Array.from(atob(png), byte => byte.charCodeAt(0))]))
    const pen = new OffscreenCanvas(image.width, image.height).getContext("2d")
    pen.drawImage(image, 0, 0)
    this.picture = { x, y, width: image.width, data: pen.getImageData(0, 0, image.width, image.height).data }
  },

  // It leaves out any match that's too thin to have a pixel of its own.
  colors(selector) {
    return [...document.querySelectorAll(selector)].flatMap(element => {
      const box = element.getBoundingClientRect()
      if (box.height < 3) return []
      const dot = parseFloat(getComputedStyle(element, "::before").width)
      const x = box.x + (dot ? parseFloat(getComputedStyle(element).paddingLeft) + dot / 2 : box.width / 2)
      const at = 4 * (Math.floor(box.y + box.height / 2) * this.picture.width + Math.floor(x))
      return `rgb(${this.picture.data.slice(at, at + 3).join(", ")})`
    })
  },

  // A cue is some words, a shape or a state. This finds one of each kind that isn't yet checked, and
  // returns their names in batches, each of whose cues are apart, so that one picture does for them all.
  find_cues(switched_classes, checked) {
    const kind = element => [element.localName, ...element.classList].join(".")
    const front = [...document.querySelectorAll("dialog[open]")].at(-1) ?? document.querySelector(".page")
    for (const element of front.querySelectorAll("*")) {
      // The orchard is a solid picture, which no theme changes, and an icon is one shape.
      if (element.matches(".scene > svg, .scene > svg *, svg[stroke=currentColor] *")) continue
      if (!element.checkVisibility() || element.closest(".sr-only")) continue
      const place = element.closest("[aria-pressed=true], :disabled") ? " (pressed or disabled)" : ""
      const add = (what, attribute, value) =>
        this.cues.set(`${kind(element.parentElement)} > ${kind(element)}${what}${place}`, { element, attribute, value })

      const has_words = [...element.childNodes].some(node => node.data?.trim())
      if (has_words || !element.children.length || element.localName === "svg") add("", "data-hide", "all")
      for (const part of ["before", "after"]) {
        const { content, opacity } = getComputedStyle(element, `::${part}`)
        if (content !== "none" && opacity > 0) add(`::${part}`, "data-hide", part)
      }
      for (const state of ["aria-pressed", "aria-current", "aria-selected"]) {
        if (element.getAttribute(state) === "true") add(` being ${state}`, state, "false")
      }
      if (element.disabled) add(" being disabled", "disabled", null)
      for (const state of switched_classes.filter(name => element.classList.contains(name))) {
        add(` being ${state}`, "class", [...element.classList].filter(name => name !== state).join(" "))
      }
    }

    const batches = []
    for (const name of [...this.cues.keys()].filter(name => !checked.includes(name))) {
      const roomy = batches.find(batch => batch.every(other => are_apart(this.frame(name), this.frame(other))))
      if (roomy) roomy.push(name)
      else batches.push([name])
    }
    return batches
  },

  // The pixels that a cue is in, with room for a ring around it.
  frame(name) {
    const box = this.cues.get(name).element.getBoundingClientRect()
    const [left, top] = [box.left, box.top].map(edge => Math.max(Math.floor(edge) - 2, 0))
    const [right, bottom] = [box.right, box.bottom].map(edge => Math.ceil(edge) + 2)
    return { left, top, right: Math.min(right, innerWidth), bottom: Math.min(bottom, innerHeight) }
  },

  // Returns the part of the window that they're in.
  leave_out(names) {
    this.whole_picture = this.picture
    this.left_out = names.map(name => ({ ...this.cues.get(name), frame: this.frame(name) }))
    for (const cue of this.left_out) {
      cue.before = cue.element.getAttribute(cue.attribute)
      set_attribute(cue.element, cue.attribute, cue.value)
    }

    const edges = side => this.left_out.map(cue => cue.frame[side])
    const [x, y] = [Math.min(...edges("left")), Math.min(...edges("top"))]
    return { x, y, width: Math.max(...edges("right")) - x, height: Math.max(...edges("bottom")) - y }
  },

  // Returns the greatest contrast that each cue made, at any pixel.
  put_back() {
    const [without, whole] = [this.picture, this.whole_picture]
    this.picture = whole
    return this.left_out.map(({ element, attribute, before, frame }) => {
      set_attribute(element, attribute, before)
      let greatest = 1
      for (let y = frame.top; y < frame.bottom; y++) {
        for (let x = frame.left; x < frame.right; x++) {
          const ratio = (luminance(whole, x, y) + 0.05) / (luminance(without, x, y) + 0.05)
          greatest = Math.max(greatest, ratio, 1 / ratio)
        }
      }
      return greatest
    })
  },
}

const set_attribute = (element, name, value) =>
  value === null ? element.removeAttribute(name) : element.setAttribute(name, value)

const are_apart = (one, other) =>
  one.right <= other.left || other.right <= one.left || one.bottom <= other.top || other.bottom <= one.top

const linear = Array.from({ length: 256 }, (_, level) =>
  level <= 10 ? level / 255 / 12.92 : ((level / 255 + 0.055) / 1.055) ** 2.4)

function luminance({ data, width, x: left, y: top }, x, y) {
  const at = 4 * ((y - top) * width + x - left)
  return 0.2126 * linear[data[at]] + 0.7152 * linear[data[at + 1]] + 0.0722 * linear[data[at + 2]]
}

// Nothing moves, so that two pictures differ only by what's left out.
const hiding = new CSSStyleSheet()
hiding.replaceSync(`
  *, ::before, ::after {
    transition: none !important;
    animation-play-state: paused !important;
    animation-delay: -1s !important;
  }
  [data-hide=all], [data-hide=before]::before, [data-hide=after]::after { visibility: hidden !important }
`)
document.adoptedStyleSheets = [hiding]

// Dusk lasts, so that it can be looked at.
const setShortTimeout = window.setTimeout
window.setTimeout = (run, ms, ...rest) => (ms >= 500 ? 0 : setShortTimeout(run, ms, ...rest))
