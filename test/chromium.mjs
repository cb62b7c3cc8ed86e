// What the scripts that open the page share.
import { spawn } from "node:child_process";
import { once } from "node:events";

// Runs Chromium for as long as `steps` takes, and passes it a function that sends a tab a DevTools
// command.
export async function withTab(steps) {
  const flags = ["--headless", "--remote-debugging-pipe", "--user-data-dir=profile"];
  if (process.env.STET_NO_BROWSER_SANDBOX) flags.push("--no-sandbox");
  const chromium = spawn(process.env.CHROME_PATH ?? "chromium", flags, {
    stdio: ["ignore", "ignore", "ignore", "pipe", "pipe"],
    timeout: 120_000,
  });
  const exited = once(chromium, "exit");
  const waiting = [];
  let unread = "";
  chromium.stdio[4].setEncoding("utf8").on("data", (text) => {
    const messages = (unread + text).split("\0");
    unread = messages.pop();
    for (const { id, result } of messages.map((it) => JSON.parse(it))) waiting[id]?.(result);
  });
  const send = (method, params, sessionId) =>
    new Promise((resolve, reject) => {
      setTimeout(() => reject(new Error(`Chromium didn't answer ${method}`)), 30_000).unref();
      const id = waiting.push(resolve) - 1;
      chromium.stdio[3].write(`${JSON.stringify({ id, method, params, sessionId })}\0`);
    });

  try {
    const { targetId } = await send("Target.createTarget", { url: "about:blank" });
    const { sessionId } = await send("Target.attachToTarget", { targetId, flatten: true });
    await steps((method, params) => send(method, params, sessionId));
  } finally {
    send("Browser.close");
    await exited;
  }
}
