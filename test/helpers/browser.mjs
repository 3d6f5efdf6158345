// Drives Chromium through its debugging pipe, since a scene can't see where a letter is drawn.
import assert from "node:assert/strict";
import { spawn, spawnSync } from "node:child_process";
import { once } from "node:events";
import { resolve } from "node:path";
import { setTimeout as sleep } from "node:timers/promises";

const { URL } = process.env;

export const chromium = ["chromium", "chromium-browser", "google-chrome"].find(
  (name) => spawnSync(name, ["--version"]).status === 0,
);

// `run` is given a tab that's signed in as `client`.
export async function withTab(client, run) {
  // It only opens our own page, and its sandbox can't start as root.
  const flags = ["--headless", "--no-sandbox", "--remote-debugging-pipe", "--window-size=1280,900"];
  const browser = spawn(chromium, [...flags, `--user-data-dir=${resolve("profile")}`], {
    stdio: ["ignore", "ignore", "ignore", "pipe", "pipe"],
    timeout: 300_000,
  });

  const ended = once(browser, "exit");
  try {
    const tab = new Tab(browser.stdio[3], browser.stdio[4], ended);
    await tab.open(client.cookie);
    return await run(tab);
  } finally {
    browser.stdio[3].end(); // which has it close
    await ended;
  }
}

class Tab {
  #input;
  #ended;
  #session;
  #waiting = [];

  constructor(input, output, ended) {
    this.#input = input;
    this.#ended = ended.then(() => ({ error: { message: "Chromium has ended" } }));
    let unread = "";
    output.setEncoding("utf8").on("data", (text) => {
      const messages = (unread + text).split("\0");
      unread = messages.pop();
      for (const message of messages.map((it) => JSON.parse(it))) {
        this.#waiting[message.id]?.(message);
      }
    });
  }

  async send(method, params = {}) {
    const id = this.#waiting.length;
    const answered = new Promise((answer) => this.#waiting.push(answer));
    this.#input.write(`${JSON.stringify({ id, method, params, sessionId: this.#session })}\0`);
    const { result, error } = await Promise.race([answered, this.#ended]);
    assert.equal(error, undefined, `${method}: ${error?.message}`);
    return result;
  }

  async open(cookie) {
    const { targetId } = await this.send("Target.createTarget", { url: "about:blank" });
    const attached = await this.send("Target.attachToTarget", { targetId, flatten: true });
    this.#session = attached.sessionId;
    await this.send("Page.enable");
    for (const [name, value] of cookie.split("; ").map((it) => it.split("="))) {
      await this.send("Network.setCookie", { name, value, url: URL, secure: name.startsWith("__") });
    }
  }

  // Runs a function in the page, and returns its result.
  async evaluate(inPage, ...args) {
    const expression = `(${inPage})(...${JSON.stringify(args)})`;
    const reply = await this.send("Runtime.evaluate", { expression, returnByValue: true });
    assert.equal(reply.exceptionDetails, undefined, reply.result.description);
    return reply.result.value;
  }

  // A page that's still loading may not have marked itself as busy yet, so it doesn't count.
  async waitFor(selector) {
    const isThere = (it) => document.readyState === "complete" && !!document.querySelector(it);
    const deadline = Date.now() + 60_000;
    while (!(await this.evaluate(isThere, selector))) {
      assert.ok(Date.now() < deadline, `${selector} never appeared`);
      await sleep(20);
    }
  }

  // Loads a screen afresh, and waits until the page's script has taken it over.
  async load(path) {
    await this.evaluate(() => document.body.replaceChildren());
    await this.send("Page.navigate", { url: URL + path });
    await this.waitFor("body:not([aria-busy]) main");
  }

  // Goes to a screen by a link, so that its data is fetched, and waits for an element of its own.
  async visit(path, selector) {
    await this.evaluate((href) => {
      const link = Object.assign(document.createElement("a"), { href });
      document.body.appendChild(link).click();
      link.remove();
    }, path);

    await this.waitFor(selector);
  }

  // Clicks `target`, and waits until that has drawn an element.
  async click(target, selector) {
    await this.evaluate((it) => document.querySelector(it).click(), target);
    await this.waitFor(selector);
  }
}
