// What the scripts share: running the built server, and calling it as the page does.
import assert from "node:assert/strict";
import { spawn } from "node:child_process";
import { randomUUID } from "node:crypto";
import { once } from "node:events";
import { setTimeout as sleep } from "node:timers/promises";

// Returns a function that calls an export. It keeps one person's `cookies`, as name=value.
function newCaller() {
  const cookies = [];
  const call = async (name, args = {}) => {
    const reply = await fetch(`${process.env.URL}/_calls/${name}`, {
      method: "POST",
      headers: {
        "content-type": "application/json",
        "idempotency-key": randomUUID(),
        origin: process.env.URL,
        cookie: cookies.join("; "),
      },
      body: JSON.stringify(args),
      signal: AbortSignal.timeout(30_000),
    });
    const body = await reply.text();
    assert.ok(reply.ok, `${name}: ${reply.status} ${body}`);
    if (cookies.length == 0) {
      cookies.push(...reply.headers.getSetCookie().map((line) => line.split(";")[0]));
    }
    return body && JSON.parse(body);
  };
  return Object.assign(call, { cookies });
}

async function signedIn(email, password) {
  const call = newCaller();
  await call("account/sign_in", { email, password });
  return call;
}

// Chooses a password with an invitation's code, and returns a caller who has signed in with it.
export async function acceptInvitation(email, code) {
  const password = randomUUID();
  await newCaller()("reset/set_password", { code, password });
  return signedIn(email, password);
}

// Calls `look` until it finds something, and returns that.
export async function waitFor(what, look, seconds = 20) {
  for (let tries = 0; tries < seconds * 10; tries++) {
    const found = await look();
    if (found) return found;
    await sleep(100);
  }
  assert.fail(`gave up waiting for ${what}`);
}

export const adminSettings = { ADMIN_EMAIL: "admin@example.com", ADMIN_PASSWORD: randomUUID() };

// Runs the server for as long as `steps` takes. That's passed a caller who has signed in as the admin
// in `settings`, and a function that returns the log.
export async function withServer(settings, steps) {
  const server = spawn(process.env.PROGRAM, {
    env: { PORT: process.env.PORT, ...settings },
    stdio: ["ignore", "ignore", "pipe"],
    timeout: 300_000,
  });
  const closed = once(server, "close");
  let log = "";
  server.stderr.setEncoding("utf8").on("data", (text) => (log += text));
  try {
    const isUp = () => fetch(`${process.env.URL}/healthz`).then((reply) => reply.ok, () => false);
    await waitFor("the server to start", isUp);
    await steps(await signedIn(settings.ADMIN_EMAIL, settings.ADMIN_PASSWORD), () => log);
  } finally {
    server.kill();
    await closed;
  }
}
