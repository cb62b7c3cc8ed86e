#!/usr/bin/env node
// Runs a drill for 2,000 people on the built server, with 20 wardens who each have an account. They
// work in pairs, whose two wardens tick each person at once, from different assembly points.
// Each press is sent twice, and has to save one tick.
// Meanwhile the officer records hearsay about those same people, and everyone keeps reading the roll.
import assert from "node:assert/strict";
import { randomUUID } from "node:crypto";
import { acceptInvitation, adminSettings, waitFor, withServer } from "./built_server.mjs";

const [headcount, floorCount, pairCount] = [2000, 20, 10];
const points = ["Green", "Car park"];
const story = { whereabouts: "at_home", source: "Cal", note: "" };
const heard = { last_id: null };

const isTalkedAbout = (position) => position % 7 == 0;

async function fillBuilding(officer) {
  for (const name of points) await officer("points/add", { name });
  for (let level = 0; level < floorCount; level++) {
    await officer("floors/add", { floor: { name: `Floor ${level}`, level } });
  }
  const rows = Array.from({ length: headcount }, (_, i) => `Person ${i},Floor ${i % floorCount}`);
  await officer("staff_import/add_rows", {
    rows: rows.map((row) => `${row},Customer support,07700 900000`).join("\n"),
  });
}

async function inviteWarden(officer, log, name, point) {
  const [email, logged] = [`${name}@example.com`, log().length];
  await officer("people/invite", { name, email, role: "warden" });
  const findLink = () => log().slice(logged).match(/reset#(\w+)\W/);
  const [, code] = await waitFor(`${name}'s link`, findLink);
  return { name, point, call: await acceptInvitation(email, code) };
}

async function invitePairs(officer, log) {
  const pairs = [];
  for (let i = 0; i < pairCount; i++) {
    const ann = await inviteWarden(officer, log, `ann${i}`, points[0]);
    pairs.push([ann, await inviteWarden(officer, log, `bo${i}`, points[1])]);
  }
  return pairs;
}

async function tickShare(officer, number, people, pair, first) {
  await Promise.all(pair.map(({ call, point }) => call("sightings/take_post", { number, point })));
  for (let position = first, done = 0; position < headcount; position += pairCount, done++) {
    const about = { number, person_id: people[position].id };
    const calls = pair.flatMap(({ call, point }) => {
      const press = { ...about, point, heard, press_id: randomUUID() };
      return [call("sightings/tick", press), call("sightings/tick", press)];
    });
    if (isTalkedAbout(position)) calls.push(officer("hearsay/record", { ...about, story }));
    await Promise.all(calls);
    if (done % 50 == 0) await Promise.all(pair.map(({ call }) => call("drills/current")));
  }
}

async function runDrill(officer, pairs) {
  const number = await officer("drills/start", { scenario: "" });
  const { people } = await officer("drills/current");
  await Promise.all(pairs.map((pair, i) => tickShare(officer, number, people, pair, i)));
  await officer("drills/finish", { number, known_missing: [] });

  const began = performance.now();
  const report = await officer("reports/one", { number });
  console.log(`Reading the whole roll took ${Math.round(performance.now() - began)} ms.`);
  assert.equal(report.people.length, headcount);
  for (const [position, { sightings, hearsay }] of report.people.entries()) {
    assert.deepEqual(
      sightings.map(({ stamp, point }) => `${stamp.warden} at ${point}`).sort(),
      pairs[position % pairCount].map(({ name, point }) => `${name} at ${point}`),
    );
    assert.deepEqual(hearsay.map((said) => said.story), isTalkedAbout(position) ? [story] : []);
  }
  const [{ tally }] = await officer("reports/list");
  assert.deepEqual(tally, { seen: headcount, reported: 0, unaccounted: 0 });
}

await withServer({ ...adminSettings, SMTP: "log" }, async (officer, log) => {
  await fillBuilding(officer);
  await runDrill(officer, await invitePairs(officer, log));
});
