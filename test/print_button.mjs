#!/usr/bin/env node
// Presses Print on the built page, and counts the rows at the moment that Chromium starts printing.
// A scene can only look afterward, by when rows that came too late for the paper are there too.
import assert from "node:assert/strict";
import { adminSettings, waitFor, withServer } from "./built_server.mjs";
import { withTab } from "./chromium.mjs";

const everyRow = [30, 58]; // floors, and pieces of hearsay

async function runDrillWithEveryoneAtHome(admin) {
  await admin("staff_import/load_sample");
  for (let level = 4; level < 30; level++) {
    await admin("floors/add", { floor: { name: `Floor ${level}`, level } });
    await admin("staff_import/add_rows", { rows: `Person ${level},Floor ${level}` });
  }
  const number = await admin("drills/start", { scenario: "" });
  const story = { whereabouts: "at_home", source: "Cal", note: "" };
  for (const person of (await admin("drills/current")).people) {
    await admin("hearsay/record", { number, person_id: person.id, story });
  }
  await admin("drills/finish", { number, known_missing: [] });
}

// This runs in the page, and counts each table's rows.
function countRows() {
  return [...document.querySelectorAll("tbody")].map((table) => table.rows.length);
}

// So does this. It returns false until the page's script has come and enabled the button.
function pressPrint(countRows) {
  const button = [...document.querySelectorAll("button")].find((it) => it.textContent == "Print");
  if (document.readyState != "complete" || !button || button.disabled) return false;
  addEventListener("beforeprint", () => {
    window.printedRows = countRows();
  });
  button.click();
  return true;
}

await withServer(adminSettings, async (admin) => {
  await runDrillWithEveryoneAtHome(admin);
  await withTab(admin, async ({ send, evaluate }) => {
    const url = `${process.env.URL}/reports/1`;

    // The browser's own command works before the page's script has come, and prints what's there.
    await send("Network.setBlockedURLs", { urls: ["*.js"] });
    await send("Page.navigate", { url });
    await waitFor("the report", () => evaluate(`!!document.querySelector(".floor-plan")`));
    assert.deepEqual(await evaluate(`(${countRows})()`), everyRow);

    await send("Network.setBlockedURLs", { urls: [] });
    await send("Page.navigate", { url });
    await waitFor("the Print button", () => evaluate(`(${pressPrint})(${countRows})`));
    const printed = await waitFor("printing to start", () => evaluate("window.printedRows"));
    assert.deepEqual(printed, everyRow);
  });
});
