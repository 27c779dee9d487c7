// What the probes share. They work the built site in a frame.

export const frame = document.body.appendChild(document.createElement("iframe"));
Object.assign(frame, { width: 1100, height: 800 });

export const pause = ms => new Promise(done => setTimeout(done, ms));
export const load = src => new Promise(done => Object.assign(frame, { onload: done, src }));
export const matching = selector => [...frame.contentDocument.querySelectorAll(selector)];
export const labels = selector => matching(selector).map(it => it.ariaLabel).join("; ");

// Waits for the element, if it isn't there yet.
export async function find(selector) {
  while (!frame.contentDocument.querySelector(selector)) await pause(10);
  return frame.contentDocument.querySelector(selector);
}

// Sends a command of Chromium's DevTools protocol to this tab.
export async function devtools(method, params) {
  const reply = await fetch("/devtools", { method: "POST", body: JSON.stringify({ method, params }) });
  return await reply.json();
}

export async function open(sea, number) {
  const address = `?sea=${sea}&chart=${number}`;
  await load(`/${address}`);
  await find(`.seas [aria-current][href="${address}"]`);
}

// Presses a key on the chart. `keystroke` has a KeyboardEvent's fields, such as `key` and `code`.
export async function press(keystroke) {
  const event = new frame.contentWindow.KeyboardEvent("keydown", { ...keystroke, bubbles: true });
  (await find(".squares")).dispatchEvent(event);
}

// Each step is a key, or a selector to click, or the name of a square to select.
export async function play(steps) {
  for (const step of steps.split(" ")) {
    if (step.length > 1) (await find(step.startsWith(".") ? step : `#square-${step}`)).click();
    else await press({ key: step, code: `Key${step.toUpperCase()}` });
    await pause(20);
  }
}

export async function take_hints(count) {
  for (let i = 0; i < count; i++) {
    await play("h .hint>button");
    while (frame.contentDocument.querySelector(".hint")) await pause(10);
  }
}

export async function tally() {
  const counts = [...(await find(".seas")).querySelectorAll(".count")].map(it => it.textContent);
  return `${(await find(".tally")).textContent}, ${counts} finished`;
}

// What `read` gives once that's what's wanted, or else after ten seconds.
export async function settled(read, wanted) {
  const deadline = performance.now() + 10000;
  while (await read() != wanted && performance.now() < deadline) await pause(50);
  return await read();
}

// Plays on a chart before the work that a crash took is back, by keeping every database busy.
export async function before_rescue(sea, number, steps) {
  let is_over = false;
  for (const { name } of await indexedDB.databases()) {
    const database = await new Promise(done => indexedDB.open(name).onsuccess = it => done(it.target.result));
    const stores = [...database.objectStoreNames];
    const store = database.transaction(stores, "readwrite").objectStore(stores[0]);
    const keep_busy = () => is_over ? database.close() : store.count().onsuccess = keep_busy;
    keep_busy();
  }

  await open(sea, number);
  await play(steps);
  is_over = true;
  await pause(400);
}
