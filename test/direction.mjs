#!/usr/bin/env node
// A name in Hebrew or Arabic mustn't turn round the figures and words beside it. The page's text is
// right either way, so this asks Chromium where each character is drawn.
import assert from "node:assert/strict";
import { writeFileSync } from "node:fs";
import { chromium, withTab } from "./helpers/browser.mjs";
import { withServer } from "./helpers/server.mjs";

if (chromium === undefined) {
  writeFileSync(process.env.SKIP_FILE, "Chromium isn't installed.");
  process.exit(0);
}

// Runs in the page. Gives each match's characters, without the blanks, both as they're written and
// as they're drawn, which is line by line from left to right.
function readText(selector) {
  return [...document.querySelectorAll(selector)].map((element) => {
    const characters = [];
    const nodes = document.createTreeWalker(element, NodeFilter.SHOW_TEXT);
    while (nodes.nextNode()) {
      for (const { 0: character, index } of nodes.currentNode.data.matchAll(/[^\s\p{C}]/gu)) {
        const range = new Range();
        range.setStart(nodes.currentNode, index);
        range.setEnd(nodes.currentNode, index + character.length);
        const box = range.getBoundingClientRect();
        if (box.width > 0) characters.push({ character, box });
      }
    }

    const text = () => characters.map((it) => it.character).join("");
    const written = text();
    characters.sort(({ box: a }, { box: b }) =>
      Math.abs(a.bottom - b.bottom) > a.height / 2 ? a.bottom - b.bottom : a.left - b.left,
    );

    return { written, drawn: text() };
  });
}

async function drawn(tab, selector) {
  return (await tab.evaluate(readText, selector)).map((it) => it.drawn);
}

// No call can save some of these names any more, so the page is sent them in place of `names`.
async function replaceNames(tab, names, replacement) {
  const inPage = (names, replacement) => {
    const parse = JSON.parse;
    JSON.parse = (text) => parse(text, (_, value) => (names.includes(value) ? replacement : value));
  };

  const source = `(${inPage})(...${JSON.stringify([names, replacement])})`;
  const added = await tab.send("Page.addScriptToEvaluateOnNewDocument", { source });
  return () => tab.send("Page.removeScriptToEvaluateOnNewDocument", added);
}

const backward = (name) => [...name].reverse().join("");

function person(login, name) {
  return withServer(login, async (client) => {
    const was = (await client.call("account/me")).name;
    await client.call("account/rename", { name: { was, now: name } });
    return client;
  });
}

const [dana, layla, bo] = [await person("cy", "דנה"), await person("ann", "ليلى"), await person("bo", "Bo")];
const wording = { title: "Snow by Friday?", criteria: "" };

// Returns the id of a question on which post 1, by Bo, has moved both of the others.
async function debate() {
  const question_id = await bo.ask(wording);
  await dana.call("forecasts/begin", { question_id, seen: wording, percent: 20 });
  await layla.call("forecasts/begin", { question_id, seen: wording, percent: 35 });
  await bo.call("posts/add", { question_id, reply_to: null, text: "Colder." });
  await dana.call("posts/add", { question_id, reply_to: 1, text: "And wetter." });
  await dana.call("forecasts/revise", { question_id, seen: 0, post_number: 1, percent: 60 });
  await layla.call("forecasts/revise", { question_id, seen: 0, post_number: 1, percent: 47 });
  await layla.call("forecasts/revise", { question_id, seen: 1, post_number: 2, percent: 58 });
  return question_id;
}

await withServer("bo", () =>
  withTab(layla, async (tab) => {
    const settled = await debate();
    await bo.call("questions/settle", { id: settled, seen: 0, outcome: "yes", observation: "" });
    await tab.visit(`/questions/${settled}`, ".post");
    assert.deepEqual(await drawn(tab, "#post-1 .moves li"), [
      `${backward("דנה")}20%→60%+40`,
      `${backward("ليلى")}35%→47%+12`,
    ]);

    assert.deepEqual(await drawn(tab, ".ranking small"), ["Bo·#1", `${backward("דנה")}·#2`]);
    assert.deepEqual(await drawn(tab, ".ranking .points"), ["+52", "+11"]);

    await replaceNames(tab, ["ليلى"], "\u202eoB");
    await tab.visit(`/questions/${settled}`, ".post");
    assert.equal((await drawn(tab, "#post-1 .moves li"))[1], "Bo35%→47%+12");
  }),
);
