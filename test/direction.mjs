#!/usr/bin/env node
// A name in Hebrew or Arabic mustn't turn round the figures and words beside it. The page's text is
// right either way, so this asks Chromium where each character is drawn.
import assert from "node:assert/strict";
import { writeFileSync } from "node:fs";
import { chromium, withTab } from "./helpers/browser.mjs";
import { withServer } from "./helpers/server.mjs";

if (chromium === undefined) {
  writeFileSync(process.env.SKIP_FILE, "Chromium isn't installed.");
  process.exit(0);
}

// Runs in the page. Gives the characters of each paragraph in the matches, without the blanks, both
// as they're written and as they're drawn, which is line by line from left to right.
function readText(selector) {
  const isInline = (element) => ["inline", "contents"].includes(getComputedStyle(element).display);
  const paragraphs = new Map();
  for (const element of document.querySelectorAll(selector)) {
    const nodes = document.createTreeWalker(element, NodeFilter.SHOW_TEXT);
    for (let node = nodes.nextNode(); node !== null; node = nodes.nextNode()) {
      if (node.data === "") continue; // The page's script leaves these between a list's items.
      let block = node.parentElement;
      while (isInline(block)) block = block.parentElement;
      if (!paragraphs.has(block)) paragraphs.set(block, []);
      for (const { 0: character, index } of node.data.matchAll(/[^\s\p{C}\u2800]/gu)) {
        const range = new Range();
        range.setStart(node, index);
        range.setEnd(node, index + character.length);
        const box = range.getBoundingClientRect();
        if (box.width > 0) paragraphs.get(block).push({ character, box });
      }
    }
  }

  const text = (characters) => characters.map((it) => it.character).join("");
  const byPlace = ({ box: a }, { box: b }) =>
    Math.abs(a.bottom - b.bottom) > a.height / 2 ? a.bottom - b.bottom : a.left - b.left;
  const bothWays = (it) => ({ written: text(it), drawn: text(it.toSorted(byPlace)) });
  return [...paragraphs.values()].map(bothWays);
}

// Runs in the page. Tooltips and a select's options can't be measured, so this draws their text.
function drawHiddenText() {
  const copies = document.getElementById("copies") ?? document.createElement("div");
  document.body.appendChild(Object.assign(copies, { id: "copies" })).replaceChildren();
  for (const element of document.querySelectorAll("[data-tip], option")) {
    const copy = copies.appendChild(document.createElement("p"));
    copy.textContent = element.dataset.tip ?? element.textContent;
  }
}

async function drawn(tab, selector) {
  return (await tab.evaluate(readText, selector)).map((it) => it.drawn);
}

// No call can save some of these names any more, so until the page is next loaded, this puts one
// in place of `names` in every reply.
async function replaceNames(tab, names, replacement) {
  const inPage = (names, replacement) => {
    const send = fetch;
    globalThis.fetch = async (...request) => {
      const reply = await send(...request);
      if (!reply.ok || !reply.headers.get("content-type")?.includes("json")) return reply;
      const replace = (_, value) => (names.includes(value) ? replacement : value);
      return new Response(JSON.stringify(await reply.json(), replace), reply);
    };
  };

  await tab.load("/account");
  await tab.evaluate(inPage, names, replacement);
}

const backward = (name) => [...name].reverse().join("");

function person(login, name) {
  return withServer(login, async (client) => {
    const was = (await client.call("account/me")).name;
    await client.call("account/rename", { name: { was, now: name } });
    return client;
  });
}

const [dana, layla] = [await person("cy", "דנה"), await person("ann", "ليلى")];
const [bo, lee] = [await person("bo", "Bo"), await person("lee", "Lee")];
const wording = { title: "Snow by Friday?", criteria: "" };

// Returns the id of a question on which post 1, by Bo, has moved both of the others.
async function debate() {
  const question_id = await bo.ask(wording);
  await dana.call("forecasts/begin", { question_id, seen: wording, percent: 20 });
  await layla.call("forecasts/begin", { question_id, seen: wording, percent: 35 });
  await bo.call("posts/add", { question_id, reply_to: null, text: "Colder." });
  await dana.call("posts/add", { question_id, reply_to: 1, text: "And wetter." });
  await dana.call("forecasts/revise", { question_id, seen: 0, post_number: 1, percent: 60 });
  await layla.call("forecasts/revise", { question_id, seen: 0, post_number: 1, percent: 47 });
  await layla.call("forecasts/revise", { question_id, seen: 1, post_number: 2, percent: 58 });
  return question_id;
}

// Each name, and how it's drawn. None has a character that the screens use for anything else.
const awkwardNames = [
  ["דנה", backward("דנה")],
  ["ليلى", backward("ليلى")],
  ["٢", "٢"],
  ["דנה כ!", backward("דנהכ!")],
  ["ωβ דנה", `ωβ${backward("דנה")}`],

  // These try to run on past their own end.
  ["\u202eωβ", "βω"],
  ["\u2067דנה", backward("דנה")],
  ["ω\u2069\u202eβ", "ωβ"],
  ["ω\u2029דנה", `ω${backward("דנה")}`],
  ["ω\u0085דנה", `ω${backward("דנה")}`],

  // These try to have their letters drawn in another order, and so as someone else's name.
  ["׳ω׳β", "׳ω׳β"],
  ["\u2800ה\u2800נ\u2800ד", backward("הנד")],
];

// Checks that everything on show is drawn in the order that it's written, apart from the name.
async function checkScreen(tab, name) {
  await tab.evaluate(drawHiddenText);
  const mask = (text) => text.replaceAll(new RegExp(`[${name}]+`, "gu"), "NAME");
  const paragraphs = await tab.evaluate(readText, "body");
  assert.ok(paragraphs.some((it) => mask(it.written).includes("NAME")), "it has no name");
  const turned = paragraphs.filter((it) => mask(it.drawn) !== mask(it.written));
  assert.deepEqual(turned.map((it) => mask(it.drawn)), [], `with the name ${JSON.stringify(name)}`);
}

async function checkScreens(tab, name, open, settled) {
  await tab.visit(`/questions/${open}`, ".credit");
  await tab.click("#post-2 .credit", "dialog [role=status]");
  await checkScreen(tab, name);
  await tab.visit(`/questions/${settled}`, ".ledger .moves");
  await tab.click(".question-heading button", "dialog option");
  await checkScreen(tab, name);
  const others = {
    "/": ".best-post",
    "/archive": ".row-link",
    "/standings": ".standings",
    "/people": "select",
  };

  for (const [path, selector] of Object.entries(others)) {
    await tab.visit(path, selector);
    await checkScreen(tab, name);
  }
}

await withServer("bo", () =>
  withTab(lee, async (tab) => {
    const [open, settled] = [await debate(), await debate()];
    await lee.call("forecasts/begin", { question_id: open, seen: wording, percent: 50 });
    await lee.call("forecasts/revise", { question_id: open, seen: 0, post_number: 2, percent: 55 });
    await bo.call("posts/add", { question_id: settled, reply_to: 2, text: "2 cm, at most." });
    await bo.call("questions/settle", { id: settled, seen: 0, outcome: "no", observation: "" });
    await bo.call("questions/settle", { id: settled, seen: 1, outcome: "yes", observation: "" });
    await tab.load(`/questions/${settled}`);
    const credits = [`${backward("דנה")}20%→60%`, "+40", `${backward("ليلى")}35%→47%`, "+12"];
    assert.deepEqual(await drawn(tab, "#post-1 .moves"), credits);
    assert.deepEqual(await drawn(tab, ".ranking small"), ["Bo·#1", `${backward("דנה")}·#2`]);
    assert.deepEqual(await drawn(tab, ".ranking .points"), ["+52", "+11"]);

    for (const [name, asDrawn] of awkwardNames) {
      await replaceNames(tab, ["דנה", "ليلى", "Bo", "Lee"], name);
      await checkScreens(tab, name, open, settled);
      await tab.visit(`/questions/${settled}`, ".post");
      assert.equal((await drawn(tab, "#post-1 .moves"))[2], `${asDrawn}35%→47%`);
    }

    await replaceNames(tab, ["ليلى"], "\u202eoB");
    await tab.visit(`/questions/${settled}`, ".post");
    assert.equal((await drawn(tab, "#post-1 .moves"))[2], "Bo35%→47%");
  }),
);
