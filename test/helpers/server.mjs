// Starts the built server for a script, and calls it as the page would.
import assert from "node:assert/strict";
import { spawn } from "node:child_process";
import { once } from "node:events";
import { setTimeout as sleep } from "node:timers/promises";

const { PROGRAM, URL } = process.env;
const password = "a-password";

// Each start with a new `admin` adds an account, so a script needs no mail. `run` is given theirs.
export async function withServer(admin, run) {
  const email = `${admin}@example.com`;
  const env = { ...process.env, ADMIN_EMAIL: email, ADMIN_PASSWORD: password };
  const server = spawn(PROGRAM, { env, stdio: "ignore", timeout: 300_000 });
  const ended = once(server, "exit");
  try {
    while (!(await fetch(`${URL}/healthz`).catch(() => null))?.ok) {
      assert.ok(server.exitCode === null && server.signalCode === null, "the server didn't start");
      await sleep(100);
    }

    const signedIn = await new Client("").post("account/sign_in", { email, password });
    const cookies = signedIn.headers.getSetCookie().map((line) => line.split(";")[0]);
    return await run(new Client(cookies.join("; ")));
  } finally {
    server.kill();
    await ended;
  }
}

class Client {
  constructor(cookie) {
    this.cookie = cookie;
  }

  post(name, args = {}) {
    const headers = { "content-type": "application/json", cookie: this.cookie };
    return fetch(`${URL}/_calls/${name}`, { method: "POST", headers, body: JSON.stringify(args) });
  }

  // Returns the result of a call that has to succeed.
  async call(name, args) {
    const reply = await this.post(name, args);
    const body = await reply.text();
    assert.equal(reply.status, 200, `${name}: ${body.slice(0, 200)}`);
    return JSON.parse(body);
  }

  // Returns the id of a question that's open for an hour.
  ask(wording) {
    const cutoff = new Date(Date.now() + 3_600_000).toISOString();
    return this.call("questions/ask", { wording, cutoff, is_blind: false });
  }
}
