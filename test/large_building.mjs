#!/usr/bin/env node
// Runs a drill for 2,000 people on the built server. Everyone is ticked twice, by 20 callers at
// once, who keep reading the roll meanwhile.
import assert from "node:assert/strict";
import { randomUUID } from "node:crypto";
import { newCaller, withServer } from "./built_server.mjs";

const [headcount, floorCount, callerCount] = [2000, 20, 20];
const admin = { email: "admin@example.com", password: randomUUID() };
const call = newCaller();

async function fillBuilding() {
  await call("points/add", { name: "Green" });
  for (let level = 0; level < floorCount; level++) {
    await call("floors/add", { floor: { name: `Floor ${level}`, level } });
  }
  const rows = Array.from({ length: headcount }, (_, i) => `Person ${i},Floor ${i % floorCount}`);
  await call("staff_import/add_rows", {
    rows: rows.map((row) => `${row},Customer support,07700 900000`).join("\n"),
  });
}

async function tickAll(number, people) {
  for (const [i, person] of people.entries()) {
    await call("sightings/tick", { number, person_id: person.id });
    if (i % 50 == 0) await call("drills/current");
  }
}

async function runDrill() {
  const number = await call("drills/start", { scenario: "" });
  await call("sightings/take_post", { number, point: "Green" });
  const { people } = await call("drills/current");
  const shareOf = (caller) => people.filter((_, i) => i % (callerCount / 2) == caller >> 1);
  await Promise.all(Array.from({ length: callerCount }, (_, i) => tickAll(number, shareOf(i))));
  await call("drills/finish", { number, known_missing: [] });

  const began = performance.now();
  const report = await call("reports/one", { number });
  console.log(`Reading the whole roll took ${Math.round(performance.now() - began)} ms.`);
  assert.ok(report.people.every((person) => person.sightings.length == 2));
  const [{ tally }] = await call("reports/list");
  assert.deepEqual(tally, { seen: headcount, reported: 0, unaccounted: 0 });
}

await withServer({ ADMIN_EMAIL: admin.email, ADMIN_PASSWORD: admin.password }, async () => {
  await call("account/sign_in", admin);
  await fillBuilding();
  await runDrill();
});
