#!/usr/bin/env node
// Fills in a household on the site as it's built and bundled, and checks counting and sharing there.
import assert from "node:assert/strict";
import { inPage } from "./support/chromium.mjs";

async function visit() {
  const all = (selector) => [...document.querySelectorAll(selector)];
  const texts = (selector) => all(selector).map((element) => element.textContent.trim());
  const settle = () => new Promise((done) => requestAnimationFrame(() => setTimeout(done)));

  async function find(selector, text) {
    for (let tries = 0; tries < 600; tries++) {
      const found = all(selector).find((it) => !text || it.textContent.trim() === text);
      if (found) return found;
      await settle();
    }
    throw new Error(`The page has no ${selector} ${text ?? ""}`);
  }

  async function click(text, selector = "button, button strong") {
    (await find(selector, text)).click();
    await settle();
  }

  async function type(selector, words) {
    const field = await find(selector);
    field.value = words;
    field.dispatchEvent(new InputEvent("input", { bubbles: true }));
    await settle();
  }

  async function write(question, words, reply) {
    await type(`#write-${question}`, words);
    await click("Add", `.on-${question} .write-in button`);
    if (reply) await click(reply, `.on-${question} .follow-up :is(button, strong)`);
  }

  for (const name of ["Ana", "Bo"]) {
    await type("#new-name", name);
    await type(".newcomer input:not(#new-name)", "9");
    await click("Add person");
  }

  await click("That's everyone");
  await write("first", "Dutch, Vlaams, Wakhi, WAKHI");
  await write("home", "Chinese", "Cantonese");
  await write("home", "Toisan, Urdu, Welsh, Cymraeg, Wakhi");
  await write("home", "Swiss", "I'm not sure");
  await write("home", "Patois", "None of these");
  await click("Next: Bo");
  await write("first", "Welsh");
  await write("home", "廣東話, wakhi, Jamaican");
  await write("home", "Scottish", "I'm not sure");
  await write("home", "Hindustani");
  await click("Next: Final check");
  const followUps = texts(".follow-up .asked bdi");
  const queriedAtFirst = texts(".unshared bdi");
  await click("Hindi");
  const queriedOnceClarified = texts(".unshared bdi");

  await click("Coded record");
  const totals = texts(".people small");
  const repeats = texts("tbody td:last-child").filter((remark) => remark.includes("counted once"));
  return { followUps, queriedAtFirst, queriedOnceClarified, totals, repeats };
}

assert.deepEqual(await inPage(process.env.SITE, visit), {
  followUps: ["Hindustani"],
  queriedAtFirst: ["Welsh", "Swiss", "Patois", "Jamaican", "Scottish"],
  queriedOnceClarified: ["Urdu", "Welsh", "Swiss", "Patois", "Jamaican", "Scottish", "Hindustani"],
  totals: ["4 languages, 3 names not identified", "4 languages, 2 names not identified"],
  repeats: [
    "dialect · counted once, with “Dutch”",
    "not on our list · counted once, with “Wakhi”",
    "dialect · counted once, with “Chinese”",
    "local name · counted once, with “Welsh”",
  ],
});
