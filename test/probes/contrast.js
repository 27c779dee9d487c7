import {
  all, expect_all_plain, expect_marks, expect_to_stand_out, expect_words, faults, set_screen, set_theme,
} from "./measuring.js";
import { devtools, open, play, take_hints } from "./playing.js";

export async function hard_to_see(theme) {
  await set_screen(1100, 1);
  await set_theme(theme);
  await look_at_rose_bar_and_birds();
  await look_at_every_screen();
  await look_at_twelve_birds_on_a_phone();
  return [...faults];
}

async function look_at_rose_bar_and_birds() {
  await open("hauraki", 1);
  await play("F2");
  await expect_marks(all(".petal .arrow"));
  await expect_to_stand_out(".petal:is([aria-label$=southeast], [aria-label$=south], [aria-label$=southwest])", ".unlikely");
  await play("k x k");
  await expect_marks(all(".petal .cross"));
  await play("E1 d");
  await expect_marks(all("progress"), bar => bar.value = 0);
  for (let i = 0; i < 3; i++) {
    await play("n");
    await expect_words(all(".flock span"));
    await expect_to_stand_out(".flock [aria-pressed=true]", ".flock [aria-pressed=false]");
  }

  await play(".help-button");
  await expect_marks(all(".help .sample"));
}

const take_off_ring = it => Object.assign(it.style, { outline: "none", boxShadow: "none" });

async function look_at_every_screen() {
  // It has a clash, a bird that's astray and one that's home, crosses, and a hint.
  await open("hauraki", 1);
  await play("E2 c F3 x D4 z C5 w F2 k w k h F2");
  await expect_all_plain();
  await expect_marks(all(".squares :is(.hinted, [aria-current])"), take_off_ring);
  await expect_to_stand_out(".seas [aria-current]", ".seas a:not([aria-current])");
  await expect_to_stand_out(".rose-setting [aria-pressed=true]", ".rose-setting [aria-pressed=false]");
  await devtools("Emulation.setFocusEmulationEnabled", { enabled: true });
  for (const control of all("[aria-current], [aria-pressed=true], .petal:first-child, .help-button")) {
    control.focus({ focusVisible: true });
    await expect_marks([control], it => it.blur(), 4);
  }

  // The rose has its own look for a wind that's drawn, for a given, in a line, and to cross off.
  for (const steps of ["E1", "G2", "t F4 z C2 x", "F2 k"]) {
    await play(steps);
    await expect_all_plain();
  }

  await play(".help-button");
  await expect_all_plain("dialog");
  await play(".help>footer>button .tools>:last-child");
  await expect_all_plain("dialog");
  await play(".danger");
  await take_hints(17);
  await expect_all_plain();
}

async function look_at_twelve_birds_on_a_phone() {
  await set_screen(390, 2);
  await open("pacific", 2);
  await take_hints(3);
  await expect_all_plain();
}
