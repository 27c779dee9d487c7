import { devtools, frame, labels, matching, open, pause, play } from "./playing.js";

export async function draw_and_reload() {
  await devtools("Page.enable", {});
  await devtools("Page.addScriptToEvaluateOnNewDocument", { source: "delete window.indexedDB" });
  await open("hauraki", 1);
  await play("E1 d");
  await pause(1000);
  const warning = matching("#notices").map(it => it.textContent).join("");
  await open("hauraki", 1);
  return { has_database: "indexedDB" in frame.contentWindow, warning, reloaded: labels("#square-E1") };
}
