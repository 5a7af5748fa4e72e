#!/usr/bin/env node
// Opens a trial of 500 households of four on the built site, checks its counts, and times each step.
import assert from "node:assert/strict";
import { inPage } from "./support/chromium.mjs";

const firsts = ["Castellano", "Chinese", "廣東話", "Portugese", "Tonga", "Urdu and English", "Polski"];
const homes = ["Irish and British Sign Language", "Tamil, Malay", "Kurdish", "Afghan Farsi", "Twi"];

// Each household has a name of its own that isn't listed, which is the slowest kind to read.
function household(number) {
  const made = { residents: [], answers: [], next_id: 1 };
  const unlisted = `Qx${number}`;
  for (let person = 0; person < 4; person++) {
    const resident = made.next_id++;
    const turn = number * 4 + person;
    made.residents.push({ id: resident, name: `Person ${person + 1}`, age: 20 + person });
    for (const [question, words] of [
      ["first", firsts[turn % firsts.length]],
      ["home", `${homes[turn % homes.length]}, ${unlisted}`],
      ["work", person === 0 ? "Dutch, Vlaams" : "English"],
    ]) {
      made.answers.push({ id: made.next_id++, resident, question, words });
    }
  }
  return made;
}

function trialOf(size) {
  const stored = { "open household": "id1" };
  for (let number = 1; number <= size; number++) {
    stored[`household/${number}/id${number}`] = JSON.stringify(household(number));
  }
  return stored;
}

async function visit() {
  const all = (selector) => [...document.querySelectorAll(selector)];
  const words = (element) => element.innerText.replace(/\s+/g, " ").trim();
  const settle = () => new Promise((done) => requestAnimationFrame(() => setTimeout(done)));
  const find = (selector, text = "") => all(selector).find((it) => words(it).startsWith(text));
  const row = (title) => words(find(".figures tbody tr", title));

  async function timeClick(selector, text) {
    const start = performance.now();
    find(selector, text).click();
    await settle();
    return Math.round(performance.now() - start);
  }

  while (!find(".step strong", "Person 1")) await settle();
  const ms = { opening: Math.round(performance.now()) };
  await timeClick(".step strong", "Person 1");
  const answers = [];
  for (const name of ["Welsh", "Greek", "Thai", "Zulu", "Cree"]) {
    find("#write-first").value = name;
    find("#write-first").dispatchEvent(new InputEvent("input", { bubbles: true }));
    await settle();
    answers.push(await timeClick(".on-first .write-in button"));
  }
  ms.answering = answers.sort((a, b) => a - b)[2];

  ms.counting = await timeClick("[role=tab]", "Trial");
  const rows = ["0 All", "1.1.6", "Not coded"].map(row);
  const howMany = all(".how-many tbody tr").map(words);
  ms.leavingOut = await timeClick(".households tbody input");
  const covered = words(find(".covered"));
  ms.listingUncoded = await timeClick("[role=tab]", "Classification");
  const uncoded = all(".uncoded :is(.words, .people)").slice(0, 4).map(words);
  return { ms, found: { rows, howMany, covered, uncoded } };
}

const alone = await inPage(process.env.SITE, visit, trialOf(1));
const { ms, found } = await inPage(process.env.SITE, visit, trialOf(500));
console.log("Milliseconds with 1 household:", alone.ms, "and with 500:", ms);

// One first language in seven is "Portugese", which has no code.
assert.deepEqual(found, {
  rows: [
    "0 All languages 1715 2000 2000 2000 500",
    "1.1.6 Dutch 0 0 500 500 500",
    "Not coded 285 2000 0 2000 500",
  ],
  howMany: [
    "One 1428 0 2000 0",
    "Two 286 0 0 0",
    "Three or more 1 0 0 1829",
    "Not known 285 2000 0 171",
  ],
  covered: "499 households are counted, and 499 have open questions.",
  uncoded: ["Portugese", "285 people", "Qx1", "4 people"],
});

// These leave room for a slow, busy machine.
assert.ok(ms.answering < 3 * alone.ms.answering + 200);
assert.ok(ms.counting < 15_000);
