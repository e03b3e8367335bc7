#!/usr/bin/env node
// Types in the built page on a slow first load. A scene can't show this, since only a built server
// draws a screen before the page's script has come.
import assert from "node:assert/strict";
import { spawn } from "node:child_process";
import { randomUUID } from "node:crypto";
import { setTimeout as sleep } from "node:timers/promises";

const { PROGRAM, URL: site, CHROME, CHROME_PATH } = process.env;

// Gives the first answer that isn't false or missing.
async function until(what, ask) {
  for (const end = Date.now() + 90_000; Date.now() < end; await sleep(50)) {
    const answer = await ask();
    if (answer) return answer;
  }

  assert.fail(`gave up waiting for ${what}`);
}

// ## The server, and an event that's underway

const server = spawn(PROGRAM, {
  env: {
    ...process.env,
    ADMIN_EMAIL: "admin@example.com",
    ADMIN_PASSWORD: "a-password",
    SMTP: "log",
    MAIL_FROM: "app@example.com",
    SITE_URL: site,
  },
});

let log = "";
for (const stream of [server.stdout, server.stderr]) stream.on("data", text => (log += text));
process.on("exit", () => server.kill());
await until("the server", () => log.includes("listening on"));

// A person is their cookies, which a sign-in fills.
async function call(person, name, args) {
  const reply = await fetch(`${site}/_calls/${name}`, {
    method: "POST",
    headers: {
      "content-type": "application/json",
      "idempotency-key": randomUUID(),
      cookie: person.join("; "),
    },
    body: JSON.stringify(args),
  });

  const body = await reply.text();
  assert(reply.ok, `${name}: ${body}`);
  person.push(...reply.headers.getSetCookie().map(cookie => cookie.split(";")[0]));
  return JSON.parse(body);
}

async function joined(name) {
  const person = [], details = { name, email: `${name}@example.com`, password: "a-password" };
  await call(person, "account/join", details);
  const mail = new RegExp(`to "${name}@.*\\n.*mail: +(\\S+)\\n`);
  const [, code] = await until("a code", () => log.match(mail));
  await call(person, "account/join", { ...details, code });
  return person;
}

const olga = [];
await call(olga, "account/sign_in", { email: "admin@example.com", password: "a-password" });
const day = new Date().toISOString().slice(0, 10);
const event_id = await call(olga, "events/create", { details: { name: "Round", day } });
const valley_id =
  await call(olga, "courses/add_valley", { event_id, typed: { name: "Mosedale", bonus: 30 } });
for (const [word, points] of [["bracken", 10], ["dipper", 20], ["raven", 40]]) {
  const typed = { name: "Cairn", points, word };
  await call(olga, "courses/add_checkpoint", { event_id, valley_id, typed });
}

for (let phase = 0; phase < 2; phase++) {
  const { progress } = await call(olga, "events/overview", { event_id });
  await call(olga, "phases/advance", { seen: progress });
}

// Gives the captain of a new team, for which a marshal has pressed these buttons.
async function entered(name, presses) {
  const captain = await joined(name);
  await call(captain, "teams/enter", { event_id, entry: { name } });
  for (const press of presses) {
    const { timing } = (await call(olga, "desk/list", { event_id })).at(-1);
    await call(olga, `desk/${press}`, { event_id, seen: timing });
  }

  return captain;
}

// ## Chromium, by its DevTools protocol

const chromium = spawn(
  `${import.meta.dirname}/../scripts/chromium.sh`,
  "--headless --no-sandbox --remote-debugging-pipe --user-data-dir=profile --lang=en-US".split(" "),
  {
    env: { ...process.env, REAL_CHROME: CHROME ?? CHROME_PATH ?? "", TZ: "UTC" },
    stdio: ["ignore", "ignore", "ignore", "pipe", "pipe"],
  },
);

process.on("exit", () => chromium.kill());
chromium.on("exit", () => assert.fail("Chromium stopped"));

// Only the page's script calls the server, so a tab that has called it has been taken over.
const waiting = new Map(), taken_over = new Set();
let unread = "";
chromium.stdio[4].setEncoding("utf8").on("data", text => {
  const messages = (unread + text).split("\0");
  unread = messages.pop();
  for (const { id, result, method, params, sessionId } of messages.map(it => JSON.parse(it))) {
    waiting.get(id)?.(result);
    if (method === "Page.frameNavigated") taken_over.delete(sessionId);
    if (params?.request?.url.includes("/_calls/")) taken_over.add(sessionId);
  }
});

function send(method, params, sessionId) {
  const id = waiting.size + 1;
  chromium.stdio[3].write(JSON.stringify({ id, method, params, sessionId }) + "\0");
  return new Promise(resolve => waiting.set(id, resolve));
}

// Opens a screen in a browser that has nothing cached, at 120 kbit/s with 400 ms of delay.
async function open_slowly(person, path) {
  const { browserContextId } = await send("Target.createBrowserContext", {});
  const { targetId } = await send("Target.createTarget", { url: "about:blank", browserContextId });
  const { sessionId } = await send("Target.attachToTarget", { targetId, flatten: true });
  const ask = (method, params) => send(method, params, sessionId);
  const run = async expression =>
    (await ask("Runtime.evaluate", { expression, returnByValue: true }))?.result.value;
  const set_speed = (downloadThroughput, latency) => ask(
    "Network.emulateNetworkConditions",
    { offline: false, latency, downloadThroughput, uploadThroughput: downloadThroughput },
  );

  await ask("Network.enable", {});
  await ask("Page.enable", {});
  await ask("Emulation.setFocusEmulationEnabled", { enabled: true });
  for (const [name, value] of person.map(cookie => cookie.split("="))) {
    await ask("Network.setCookie", { name, value, url: site });
  }

  await set_speed(120_000 / 8, 400);
  await ask("Page.navigate", { url: site + path });
  return {
    run,
    values: boxes => run(`[...document.querySelectorAll("${boxes}")].map(box => box.value)`),

    // Types as soon as the box takes typing.
    type: (boxes, index, text) => until(`a box at ${path} to take typing`, async () => {
      const box = `document.querySelectorAll("${boxes}")[${index}]`;
      if (!await run(`${box}.focus(); ${box} === document.activeElement`)) return false;
      await ask("Input.insertText", { text });
      return await run(`${box}.value !== ""`);
    }),

    // Presses as soon as the button is enabled.
    press: label => until(`"${label}"`, () => run(`{
      const button = [...document.querySelectorAll("button:enabled")]
        .find(it => (it.ariaLabel ?? it.innerText) === "${label}");
      button?.click();
      Boolean(button);
    }`)),

    async finish_loading() {
      await until("the page's script", () => taken_over.has(sessionId));
      await set_speed(-1, 0);
      await sleep(2_000);
    },

    async reload() {
      await run("window.is_old = true; location.reload()");
      await until("the reload", () => run("!window.is_old"));
      await this.finish_loading();
    },
  };
}

const lost_text = /may not have been saved|has changed/;

// ## The checks

async function sheet_keeps_its_words(ann) {
  const tab = await open_slowly(ann, `/events/${event_id}/team`), boxes = ".word-field input";
  await tab.type(boxes, 0, "bracken");
  await tab.type(boxes, 1, "dipper");
  await tab.finish_loading();
  for (const when of ["once the page has loaded", "after a reload"]) {
    assert.deepEqual(await tab.values(boxes), ["bracken", "dipper", ""], when);
    assert.doesNotMatch(await tab.run("document.body.innerText"), lost_text, when);
    await tab.reload();
  }

  await tab.press("Hand in sheet");
  await tab.press("Hand it in");
  const mine = () => call(ann, "teams/mine", { event_id });
  assert.equal((await until("the sheet", async () => (await mine()).breakdown)).score.total, 30);
}

// Each box on the screen keeps whatever it takes.
async function boxes_keep_typing(person, path) {
  const tab = await open_slowly(person, path), boxes = "main input:not([type=checkbox])";
  const count = await until(`a box at ${path}`, async () => (await tab.values(boxes))?.length);
  const typed = Array.from({ length: count }, (_, index) => `${index + 1}`);
  for (const [index, text] of typed.entries()) await tab.type(boxes, index, text);
  await tab.finish_loading();
  assert.deepEqual(await tab.values(boxes), typed, path);
  assert.doesNotMatch(await tab.run("document.body.innerText"), lost_text, path);
}

// A press that had to wait for the script would be dropped, or saved late with no warning.
async function desk_saves_a_press(label, field) {
  const tab = await open_slowly(olga, `/events/${event_id}/desk`);
  await tab.press(label);
  const pressed_at = Date.now();
  await tab.finish_loading();
  const teams = await call(olga, "desk/list", { event_id });
  const { times } = teams.find(it => label.endsWith(`(${it.timing.entry.name})`)).timing;
  assert(times[field], `"${label}" was dropped`);
  const is_warned = /slow to be confirmed/.test(await tab.run("document.body.innerText"));
  assert(new Date(times[field]) - pressed_at <= 5_000 || is_warned, `"${label}" was saved late`);
}

const [ann, bo, cy] = [
  await entered("ann", ["send_off", "check_in"]),
  await entered("bo", ["send_off", "check_in"]),
  await entered("cy", ["send_off", "check_in"]),
];

await call(cy, "sheets/hand_in", { event_id, sheet: { words: [] } });
await entered("di", []);
await entered("ed", ["send_off"]);
const [flo, event] = [await joined("flo"), `/events/${event_id}`];

const failures = (await Promise.allSettled([
  sheet_keeps_its_words(ann),
  ...[bo, cy, flo].map(hiker => boxes_keep_typing(hiker, `${event}/team`)),
  ...[`${event}/desk`, `${event}/results`, `${event}/rulings`, "/people", "/account"]
    .map(path => boxes_keep_typing(olga, path)),
  desk_saves_a_press("Send off Team 4 (di)", "left_at"),
  desk_saves_a_press("Check in Team 5 (ed)", "returned_at"),
])).filter(outcome => outcome.status === "rejected");

for (const { reason } of failures) console.error(reason.message);

// Chromium has to stop writing its profile before this folder is removed.
chromium.removeAllListeners("exit").on("exit", () => process.exit(failures.length > 0 ? 1 : 0));
send("Browser.close", {});
