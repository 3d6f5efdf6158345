#!/usr/bin/env node
// One account sends the built server the largest posts for as long as it takes them. Posts can't be
// removed, so every screen has to open afterward, and after a restart.
import assert from "node:assert/strict";
import { spawn } from "node:child_process";
import { once } from "node:events";
import { setTimeout as sleep } from "node:timers/promises";

const { PROGRAM, URL } = process.env;
const login = { email: "admin@example.com", password: "a-password" };
let cookie = "";

function post(name, args = {}) {
  const headers = { "content-type": "application/json", cookie };
  return fetch(`${URL}/_calls/${name}`, { method: "POST", headers, body: JSON.stringify(args) });
}

async function call(name, args) {
  const reply = await post(name, args);
  const body = await reply.text();
  assert.equal(reply.status, 200, `${name}: ${body.slice(0, 200)}`);
  return JSON.parse(body);
}

async function withServer(run) {
  const env = { ...process.env, ADMIN_EMAIL: login.email, ADMIN_PASSWORD: login.password };
  const server = spawn(PROGRAM, { env, stdio: "ignore", timeout: 120_000 });
  const ended = once(server, "exit");
  try {
    while (!(await fetch(`${URL}/healthz`).catch(() => null))?.ok) {
      assert.ok(server.exitCode === null && server.signalCode === null, "the server didn't start");
      await sleep(100);
    }

    return await run();
  } finally {
    server.kill();
    await ended;
  }
}

// Returns how many posts were saved before one was refused.
async function flood(id) {
  const text = "🌨".repeat(4_000);
  for (let count = 0; count < 12_000; count++) {
    const reply = await post("posts/add", { question_id: id, reply_to: null, text });
    await reply.text();
    if (!reply.ok) return count;
  }

  return 12_000;
}

async function openScreens(id, postCount) {
  assert.equal((await call("board/get")).settled.length, 1);
  assert.equal((await call("board/archive")).length, 1);
  assert.equal((await call("standings/get", { period: "all_time" })).question_count, 1);
  assert.equal((await call("room/get", { id })).room.posts.length, postCount);
}

const [id, postCount] = await withServer(async () => {
  const signedIn = await post("account/sign_in", login);
  cookie = signedIn.headers.getSetCookie().map((line) => line.split(";")[0]).join("; ");

  const wording = { title: "Snow by Friday?", criteria: "" };
  const cutoff = new Date(Date.now() + 3_600_000).toISOString();
  const id = await call("questions/ask", { wording, cutoff, is_blind: false });
  await call("questions/settle", { id, seen: 0, outcome: "yes", observation: "" });
  const postCount = await flood(id);
  assert.ok(postCount >= 400, `only ${postCount} posts were saved`);
  await openScreens(id, postCount);
  return [id, postCount];
});

await withServer(() => openScreens(id, postCount));
