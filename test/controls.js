// Runs before the page does, and lets a script use the page's controls.

// Clicks the control that has this label, or sets it to `value`, and lets the page answer.
async function use(label, value) {
  const find = () => [...document.querySelectorAll("button, input")]
    .find(control => (control.ariaLabel ?? control.textContent) === label)
  while (!find()) await new Promise(requestAnimationFrame)
  if (value === undefined) find().click()
  else Object.assign(find(), { value }).dispatchEvent(new Event("input", { bubbles: true }))
  for (let frame = 0; frame < 3; frame++) await new Promise(requestAnimationFrame)
}
