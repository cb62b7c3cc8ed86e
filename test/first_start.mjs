#!/usr/bin/env node
// Follows "Starting it" in README.md on the built server, as far as a warden's first tick. A scene
// can't stand in for this, since a test's build prints mail where the real one doesn't.
import assert from "node:assert/strict";
import { readFileSync } from "node:fs";
import { acceptInvitation, waitFor, withServer } from "./built_server.mjs";

// The settings come from README.md itself, so that the two can't drift apart.
function settingsInReadme() {
  const readme = readFileSync(new URL("../README.md", import.meta.url), "utf8");
  const commands = readme.match(/^## Starting it\n\n {4}stet build\n {4}(.+) tmp\/main\n\n/m);
  assert.ok(commands, "README.md has other commands than this script follows");
  return Object.fromEntries(commands[1].split(" ").map((setting) => setting.split("=")));
}

const settings = settingsInReadme();
const invitation = { name: "Ann", email: "ann@example.com", role: "warden" };

await withServer(settings, async (admin, log) => {
  await admin("people/invite", invitation);

  const [link, code] = await waitFor("Ann's link", () => log().match(/http\S+\/reset#(\w+)/));
  assert.equal(link, `${process.env.URL}/reset#${code}`);
  const ann = await acceptInvitation(invitation.email, code);
  assert.equal(await ann("drills/current"), null);

  await admin("staff_import/load_sample");
  const number = await admin("drills/start", { scenario: "" });
  const point = "North car park";
  await ann("sightings/take_post", { number, point });
  const amara = (await ann("drills/current")).people.find(({ name }) => name == "Amara Okafor");
  await ann("sightings/tick", { number, person_id: amara.id, point, heard: { last_id: null } });

  const { people } = await admin("drills/current");
  const ticked = people.filter((person) => person.sightings.length > 0);
  assert.equal(people.length, 32);
  assert.deepEqual(ticked.map((person) => person.name), ["Amara Okafor"]);
});

// Through a proxy, other machines can reach a server. It then prints no link, whether it has no
// mail settings or the ones above were left in.
const { ADMIN_EMAIL, ADMIN_PASSWORD } = settings;
const online = { STET_BEHIND_PROXY: "http", HOSTS: "app.example", DATA: "online" };
for (const given of [{ ADMIN_EMAIL, ADMIN_PASSWORD }, settings]) {
  await withServer({ ...given, ...online }, async (admin, log) => {
    await assert.rejects(admin("people/invite", invitation), /403 .*mail settings.*README\.md/);
    assert.deepEqual((await admin("people/list")).map((person) => person.name), ["Admin"]);
    assert.doesNotMatch(log(), /reset#/);
  });
}
