#!/usr/bin/env node
// A warden ticks 12 people with no signal, and then joins a network that redirects every request to
// its own sign-in page. A scene's network can't do that, so this puts a proxy before the built server.
import assert from "node:assert/strict";
import { createServer, request } from "node:http";
import { setTimeout as sleep } from "node:timers/promises";
import { adminSettings, waitFor, withServer } from "./built_server.mjs";
import { withTab } from "./chromium.mjs";

const names = Array.from({ length: 40 }, (_, i) => `P${String(i).padStart(4, "0")}`);
const ticked = names.slice(0, 12);

const proxyPort = Number(process.env.PORT) + 1;
let isRedirecting = false;
const proxy = createServer((incoming, reply) => {
  if (isRedirecting) return reply.writeHead(302, { location: "http://127.0.0.1:9/wifi" }).end();
  const { method, headers, url } = incoming;
  const onward = request(process.env.URL + url, { method, headers }, (answer) => {
    reply.writeHead(answer.statusCode, answer.headers).flushHeaders();
    answer.pipe(reply);
  });
  onward.on("error", () => reply.destroy());
  reply.on("close", () => onward.destroy());
  incoming.pipe(onward);
});

async function startDrill(admin) {
  await admin("floors/add", { floor: { name: "Ground", level: 0 } });
  await admin("points/add", { name: "Green" });
  await admin("staff_import/add_rows", { rows: names.map((name) => `${name},Ground`).join("\n") });
  const number = await admin("drills/start", { scenario: "" });
  await admin("sightings/take_post", { number, point: "Green" });
}

async function savedTicks(admin) {
  const { people } = await admin("drills/current");
  return people.flatMap(({ name, sightings }) =>
    sightings.map(({ stamp, point }) => `${name}: ${stamp.warden} at ${point}`),
  );
}

async function tickAndJoin(admin, { send, evaluate }) {
  const texts = (selector) =>
    evaluate(`[...document.querySelectorAll('${selector}')].map((it) => it.textContent)`);
  const setOffline = (offline) =>
    send("Network.emulateNetworkConditions", {
      offline,
      latency: 0,
      downloadThroughput: -1,
      uploadThroughput: -1,
    });
  async function press(selector) {
    await waitFor(selector, async () => (await texts(`${selector}:enabled`))?.length);
    await evaluate(`document.querySelector('${selector}').click()`);
  }

  await send("Page.navigate", { url: `http://127.0.0.1:${proxyPort}/roll-call` });
  await waitFor("the page's script", async () => (await texts(".clock"))?.[0]);

  await setOffline(true);
  proxy.closeAllConnections();
  for (const name of ticked) await press(`[aria-label="I see ${name}"]`);
  await sleep(3_000);
  isRedirecting = true;
  await setOffline(false);
  await sleep(12_000);
  isRedirecting = false;
  const isGone = (selector) => async () => (await texts(selector)).length == 0;
  await waitFor("each tick to be settled", isGone("dialog, .tick[role=status]"), 60);

  const saved = (await savedTicks(admin)).map((tick) => tick.split(":")[0]);
  const unsent = await texts("li:has(.not-sent) strong");
  assert.deepEqual([...saved, ...unsent].sort(), ticked);
  await waitFor("the notices about the outage to go", isGone("#notices > *, .toast"));
  if (unsent.length > 0) await press(".unsent-bar .primary");
  await waitFor("the bar to go", isGone(".unsent-bar"));
  assert.deepEqual(await savedTicks(admin), ticked.map((name) => `${name}: Admin at Green`));
}

await withServer(adminSettings, async (admin) => {
  await startDrill(admin);
  proxy.listen(proxyPort, "127.0.0.1");
  try {
    await withTab(admin, (tab) => tickAndJoin(admin, tab));
  } finally {
    proxy.close();
    proxy.closeAllConnections();
  }
});
