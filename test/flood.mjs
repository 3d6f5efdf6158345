#!/usr/bin/env node
// One account after another sends a thread the largest posts, for as long as it takes them. Posts
// can't be removed, so every screen has to open afterward, and after a restart.
import assert from "node:assert/strict";
import { withServer } from "./helpers/server.mjs";

// The first takes the most memory, and the second is the longest as JSON.
const texts = { snow: "🌨".repeat(4_000), escapes: "\u0001".repeat(4_000) };
const wording = { title: "Snow by Friday?", criteria: "" };

// Returns how many posts were saved before one was refused.
async function flood(author, id, text) {
  for (let count = 0; count < 12_000; count++) {
    const reply = await author.post("posts/add", { question_id: id, reply_to: null, text });
    await reply.text();
    assert.ok(reply.status < 500, `post ${count + 1} got ${reply.status}`);
    if (!reply.ok) return count;
  }

  return 12_000;
}

async function openScreens(reader, id, postCount, settledCount) {
  assert.equal((await reader.call("room/get", { id })).room.posts.length, postCount);
  assert.equal((await reader.call("board/get")).settled.length, settledCount);
  const archive = await reader.call("board/archive");
  assert.deepEqual(archive.map((it) => it.best_post.net), Array(settledCount).fill(40));
  const standings = await reader.call("standings/get", { period: "all_time" });
  assert.equal(standings.question_count, settledCount);
}

for (const [earlier, [kind, text]] of Object.entries(texts).entries()) {
  const id = await withServer("lee", (lee) => lee.ask(wording));
  let postCount = 0;
  for (let author = 0; author < 20; author++) {
    const count = await withServer(`${kind}${author}`, (client) => flood(client, id, text));
    if (count === 0) break;
    postCount += count;
  }

  assert.equal(postCount, 2_000);
  await withServer("lee", async (lee) => {
    await lee.call("forecasts/begin", { question_id: id, seen: wording, percent: 30 });
    await lee.call("forecasts/revise", { question_id: id, seen: 0, post_number: 2_000, percent: 70 });
    await openScreens(lee, id, postCount, earlier);
    await lee.call("questions/settle", { id, seen: 0, outcome: "yes", observation: "" });
    await openScreens(lee, id, postCount, earlier + 1);
  });

  await withServer("lee", (lee) => openScreens(lee, id, postCount, earlier + 1));
}
