#!/usr/bin/env node
// Pastes a large away list on the built server, and starts a drill while several screens keep reading
// the roll. It does that for 1,000 of 3,000 people, and for all of the largest roll that's supported.
import assert from "node:assert/strict";
import { adminSettings, withServer } from "./built_server.mjs";

const away_list_zone = "Europe/Berlin";

const numbers = (count) => Array.from({ length: count }, (_, i) => i);
const reportedIn = (roll) => roll.people.filter((person) => person.hearsay.length > 0).length;

async function timed(officer, name, args) {
  const began = performance.now();
  const reply = await officer(name, args);
  console.log(`${name} took ${Math.round(performance.now() - began)} ms.`);
  return reply;
}

// The entries run on for a day, in case this test meets midnight.
async function listAsAway(officer, count, already_listed, day) {
  const nextDay = new Date(Date.parse(day) + 86_400_000).toISOString().slice(0, 10);
  const rows = numbers(count).map((i) => `Person ${i}, Working from home, ${day}, ${nextDay}`);
  const outcome = await timed(officer, "away_import/add_rows", { rows: rows.join("\n") });
  assert.deepEqual(outcome, { added: count - already_listed, already_listed });
  assert.equal(await timed(officer, "away_list/count", { day }), count);
  assert.equal((await timed(officer, "away_list/list", { day })).length, count);
}

async function firstRollShown(officer) {
  for (let tries = 0; tries < 100_000; tries++) {
    const roll = await officer("drills/current");
    if (roll) return roll;
  }
  assert.fail("the drill never showed");
}

async function runDrill(officer, reported, unaccounted) {
  const screens = numbers(4).map(() => firstRollShown(officer));
  const number = await timed(officer, "drills/start", { scenario: "", away_list_zone });
  const rolls = await Promise.all(screens);
  for (const roll of rolls) assert.equal(reportedIn(roll), reported);

  const known_missing = rolls[0].people.map((person) => person.id);
  await timed(officer, "drills/finish", { number, known_missing });
  assert.equal(reportedIn(await timed(officer, "reports/one", { number })), reported);
  assert.deepEqual((await officer("reports/list")).at(-1).tally, { seen: 0, reported, unaccounted });
}

function hire(officer, count) {
  const rows = numbers(count).map((i) => `Person ${i},Ground`);
  return officer("staff_import/add_rows", { rows: rows.join("\n") });
}

await withServer(adminSettings, async (officer) => {
  await officer("points/add", { name: "Green" });
  await officer("floors/add", { floor: { name: "Ground", level: 0 } });
  const day = await officer("away_list/today", { time_zone: away_list_zone });

  await hire(officer, 3000);
  await listAsAway(officer, 1000, 0, day);
  await runDrill(officer, 1000, 2000);

  await hire(officer, 10_000);
  await listAsAway(officer, 10_000, 1000, day);
  await runDrill(officer, 10_000, 0);
});
