// What any script's steps can use. They run in a page of their own, and work the real one in a frame.
const frame = Object.assign(document.createElement("iframe"), { width: 1400, height: 900 });
const all = selector => [...frame.contentDocument.querySelectorAll(selector)];
const button = text => all("button, [role=tab]").find(it => it.textContent == text);
const totals = () => all(".totals dd").slice(0, 3).map(it => it.textContent);
const pause = ms => new Promise(done => setTimeout(done, ms));

async function until(condition) {
  do await pause(5); while (!condition());
}

// Opens the page, or opens it afresh.
function load() {
  return new Promise(done => { frame.onload = done; frame.src = "/"; document.body.append(frame); });
}

// Changes a field, and sends it the events that the clerk's change would.
function enter(field, changes) {
  Object.assign(field, changes);
  for (const name of ["input", "change"]) field.dispatchEvent(new Event(name, { bubbles: true }));
}

async function drive(steps) {
  const job = await (await fetch("/job")).json();
  const outcome = await steps(job).then(report => ({ report }), error => ({ error: String(error) }));
  fetch("/outcome", { method: "POST", body: JSON.stringify(outcome) });
}
