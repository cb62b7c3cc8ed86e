// What the scripts that open the page share.
import { spawn } from "node:child_process";
import { once } from "node:events";

// Runs Chromium for as long as `steps` takes, with a blank tab that's signed in as `caller` is.
// `steps` is passed `send`, for a DevTools command, and `evaluate`, for an expression in the page.
export async function withTab(caller, steps) {
  const flags = ["--headless", "--remote-debugging-pipe", "--user-data-dir=profile"];
  if (process.env.STET_NO_BROWSER_SANDBOX) flags.push("--no-sandbox");
  const chromium = spawn(process.env.CHROME_PATH ?? "chromium", flags, {
    stdio: ["ignore", "ignore", "ignore", "pipe", "pipe"],
    timeout: 120_000,
  });
  const exited = once(chromium, "exit");
  const waiting = [];
  let unread = "";
  chromium.stdio[4].setEncoding("utf8").on("data", (text) => {
    const messages = (unread + text).split("\0");
    unread = messages.pop();
    for (const { id, result } of messages.map((it) => JSON.parse(it))) waiting[id]?.(result);
  });
  const command = (method, params, sessionId) =>
    new Promise((resolve, reject) => {
      setTimeout(() => reject(new Error(`Chromium didn't answer ${method}`)), 30_000).unref();
      const id = waiting.push(resolve) - 1;
      chromium.stdio[3].write(`${JSON.stringify({ id, method, params, sessionId })}\0`);
    });

  try {
    const { targetId } = await command("Target.createTarget", { url: "about:blank" });
    const { sessionId } = await command("Target.attachToTarget", { targetId, flatten: true });
    const send = (method, params) => command(method, params, sessionId);
    const evaluate = async (expression) =>
      (await send("Runtime.evaluate", { expression, returnByValue: true }))?.result.value;

    // A cookie goes to every port of its host, so these also reach a proxy before the server.
    for (const [name, value] of caller.cookies.map((cookie) => cookie.split("="))) {
      await send("Network.setCookie", { name, value, url: process.env.URL, path: "/" });
    }
    await send("Network.enable");
    await steps({ send, evaluate });
  } finally {
    command("Browser.close");
    await exited;
  }
}
