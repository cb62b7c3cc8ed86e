#!/usr/bin/env node
// Presses Print on the built page, and counts the rows at the moment that Chromium starts printing.
// A scene can only look afterward, by when rows that came too late for the paper are there too.
import assert from "node:assert/strict";
import { newCaller, waitFor, withServer } from "./built_server.mjs";
import { withTab } from "./chromium.mjs";

const admin = { email: "admin@example.com", password: "a-password" };
const cookies = [];
const call = newCaller(cookies);
const everyRow = [30, 58]; // floors, and pieces of hearsay

async function runDrillWithEveryoneAtHome() {
  await call("staff_import/load_sample");
  for (let level = 4; level < 30; level++) {
    await call("floors/add", { floor: { name: `Floor ${level}`, level } });
    await call("staff_import/add_rows", { rows: `Person ${level},Floor ${level}` });
  }
  const number = await call("drills/start", { scenario: "" });
  const story = { whereabouts: "at_home", source: "Cal", note: "" };
  for (const person of (await call("drills/current")).people) {
    await call("hearsay/record", { number, person_id: person.id, story });
  }
  await call("drills/finish", { number, known_missing: [] });
}

// This runs in the page, and counts each table's rows.
function countRows() {
  return [...document.querySelectorAll("tbody")].map((table) => table.rows.length);
}

// So does this. It returns false until the page's script has come and enabled the button.
function pressPrint(countRows) {
  const button = [...document.querySelectorAll("button")].find((it) => it.textContent == "Print");
  if (document.readyState != "complete" || !button || button.disabled) return false;
  addEventListener("beforeprint", () => {
    window.printedRows = countRows();
  });
  button.click();
  return true;
}

await withServer({ ADMIN_EMAIL: admin.email, ADMIN_PASSWORD: admin.password }, async () => {
  await call("account/sign_in", admin);
  await runDrillWithEveryoneAtHome();
  await withTab(async (send) => {
    const evaluate = async (expression) =>
      (await send("Runtime.evaluate", { expression, returnByValue: true }))?.result.value;
    const url = `${process.env.URL}/reports/1`;
    for (const [name, value] of cookies.map((cookie) => cookie.split("="))) {
      await send("Network.setCookie", { name, value, url, path: "/" });
    }

    // The browser's own command works before the page's script has come, and prints what's there.
    await send("Network.enable");
    await send("Network.setBlockedURLs", { urls: ["*.js"] });
    await send("Page.navigate", { url });
    await waitFor("the report", () => evaluate(`!!document.querySelector(".floor-plan")`));
    assert.deepEqual(await evaluate(`(${countRows})()`), everyRow);

    await send("Network.setBlockedURLs", { urls: [] });
    await send("Page.navigate", { url });
    await waitFor("the Print button", () => evaluate(`(${pressPrint})(${countRows})`));
    const printed = await waitFor("printing to start", () => evaluate("window.printedRows"));
    assert.deepEqual(printed, everyRow);
  });
});
