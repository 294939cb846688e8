#!/usr/bin/env node
// Sends the built server the longest piece that it allows, and then a calendar that's as full as it
// can be: a date every day for five years, with 1,500 pieces. Every query has to stay quick, and so
// does a search once there are 500 long pieces too.
import assert from "node:assert/strict";
import { spawn } from "node:child_process";
import { readdirSync, readFileSync } from "node:fs";
import { setTimeout as sleep } from "node:timers/promises";

const { PROGRAM, URL: site } = process.env;
const admin = { email: "admin@example.com", password: "a-long-test-password" };
const started = Date.now();
const day = (offset) => new Date(started + offset * 86_400_000).toISOString().slice(0, 10);
let cookie = "";

async function call(name, parameters = {}) {
  const reply = await fetch(`${site}/_calls/${name}`, {
    method: "POST",
    headers: { "content-type": "application/json", origin: site, cookie },
    body: JSON.stringify(parameters),
  });
  const text = await reply.text();
  assert.ok(reply.ok, `${name} got ${reply.status}: ${text}`);
  cookie ||= reply.headers.getSetCookie().map((line) => line.split(";")[0]).join("; ");
  return text && JSON.parse(text);
}

// An open screen has its queries run again every two seconds. Each takes about a fortieth of that.
async function callQuickly(name, parameters, limit = 2000) {
  const start = performance.now();
  const result = await call(name, parameters);
  const elapsed = Math.round(performance.now() - start);
  console.log(`${name}: ${elapsed} ms`);
  assert.ok(elapsed < limit, `${name} took ${elapsed} ms`);
  return result;
}

// Goes on after a warning about today's piece, and returns whether there was one.
async function callAnyway(name, parameters, send = call) {
  const refusal = await send(name, parameters).then(() => null, (error) => error);
  if (!refusal) return false;
  const [warned] = refusal.message.match(/takes-off-[^"]+/) ?? assert.fail(refusal);
  await send(name, { ...parameters, warned });
  return true;
}

function content(earliest, latest, text = "Frogs.") {
  return { title: "Frogs", window: { earliest: day(earliest), latest: day(latest) }, text };
}

async function addApproved(entered) {
  const id = await call("writing/add", { entered });
  await call("writing/submit", { seen: { id, revision: 1, status: "draft" } });
  await callAnyway("review/approve", { opened: { id, revision: 1, status: "submitted" } });
}

async function tryLongestPiece() {
  const [was, now] = ["🐸", "🦆"].map((letter) => content(1700, 1700, letter.repeat(50_000)));
  const id = await call("writing/add", { entered: was });
  await call("writing/revise", { id, change: { was, now } });
  assert.ok((await callQuickly("pieces/one", { id })).text === now.text);
  await callQuickly("writing/submit", { seen: { id, revision: 2, status: "draft" } });
}

// Every draft expires before the first empty date, which is the forecast's slowest case.
async function tryFullestCalendar() {
  for (let first = 1; first < 1820; first += 52) {
    await call("dates/add", { first: day(first), repeat: "daily", count: 52 });
  }
  for (let n = 0; n < 1000; n++) await addApproved(content(1, 1500));
  for (let n = 1; n <= 500; n++) await call("writing/add", { entered: content(n, n) });

  const forecast = await call("forecast/get");
  assert.equal(forecast.first_empty, day(1001));
  assert.equal(forecast.could_fill.length, 500);

  const choices = await call("pins/choices", { date: day(1200) });
  assert.equal(choices.filter((choice) => choice.empties === day(1000)).length, 1000);
}

// With an issue today, a change to an approved piece has to fill the calendar. The new pieces all
// want its last date, so the forecast looks through five years for a date that would save each.
async function tryIssueDayWithWaste() {
  const { today } = await call("dates/list");
  // If midnight has passed since the start, today already has an issue.
  if (today === day(0)) await call("dates/add", { first: today, repeat: "daily", count: 1 });
  for (let n = 0; n < 100; n++) await addApproved(content(1820, 1821));
  const [newest] = await call("pieces/list");
  await callQuickly("writing/take_back", { seen: newest.version });

  const forecast = await callQuickly("forecast/get");
  assert.equal(forecast.at_risk.length, 98);
  assert.equal(Object.keys(forecast.rescues).length, 98);
}

// Moving an early date to the end shifts a thousand pieces, and so does calling off today's issue.
// Then one issue is corrected again and again, with the longest reason.
async function tryMovesAndCorrections() {
  const first = { date: day(2), revision: 0 };
  const moved = await callQuickly("dates/preview_move", { opened: first, day: day(1822) });
  assert.equal(moved.allowed.displaced.length, 999);
  await callQuickly("dates/move", { opened: first, day: day(1822) });

  await addApproved(content(-100, 3));
  const { today, coming } = await call("dates/list");
  const { id } = coming[0].piece;
  await call("dates/mark_sent", { date: today, id });
  let opened = { date: today, revision: 0 };
  const freed = await callQuickly("corrections/preview_save", { opened, outcome: "called_off" });
  assert.equal(freed.allowed.displaced.length, 1001);
  const choices = await callQuickly("corrections/choices", { date: today, day: day(5) });
  assert.equal(choices.length, 1000);

  for (let n = 1; n <= 50; n++) {
    const outcome = { went_out: [day(-n), id] };
    const send = n === 50 ? callQuickly : call;
    await send("corrections/save", { opened, outcome, reason: "🐸".repeat(200) });
    opened = { date: day(-n), revision: 1 };
  }
  assert.equal((await callQuickly("corrections/list")).length, 50);
}

// Recording a past issue shifts every planned piece, and so does returning today's.
async function tryRecordAndWarning() {
  await addApproved(content(-100, 4));
  const [recorded] = await call("pieces/list");
  const issue = { day: day(-60), piece_id: recorded.id, corrections_seen: 0 };
  const shown = await callQuickly("corrections/preview_record", { issue });
  assert.ok(shown.allowed.displaced.length > 990);
  await callQuickly("corrections/record", { issue, reason: "🐸".repeat(200) });

  await addApproved(content(-100, 4));
  const [{ version }] = await call("pieces/list");
  const { today, coming } = await call("dates/list");
  if (coming[0].date > today) await call("dates/add", { first: today, repeat: "daily", count: 1 });
  const decision = { opened: version, note: "Shorter." };
  assert.ok(await callAnyway("review/send_back", decision, callQuickly));
}

// A search has a second, with 500 pieces of 10,000 characters. Accents make them slower to fold.
async function trySearches() {
  const sentence = (n) => `The café by FERRY dock no. ${n} opens at six, και η Αθήνα ξυπνά. `;
  for (let n = 0; n < 500; n++) {
    const text = `${sentence(n).repeat(200).slice(0, 9_991)} zeppelin`;
    await call("writing/add", { entered: content(1, 1, text) });
  }

  const pasted = Array.from({ length: 300 }, (_, n) => `dock${n}`).join(" ");
  const counts = { zeppelin: 500, e: 500, "ΑΘΗΝΑ cafe": 500, hive: 0, [`${pasted} ferry`]: 500 };
  for (const [words, count] of Object.entries(counts)) {
    assert.equal((await callQuickly("search/texts", { words }, 1000)).length, count);
  }
}

// This finds the queries in the source, so that a new one is timed too.
async function tryEveryQuery() {
  const [newest] = await call("pieces/list");
  const samples = Object.entries({
    id: newest.id,
    date: day(1),
    words: "a",
    opened: { date: day(2), revision: 0 },
    day: day(1822),
    outcome: "called_off",
    issue: { day: day(-1), piece_id: null, corrections_seen: 0 },
  });
  const folder = new URL("../src/", import.meta.url);
  for (const file of readdirSync(folder).filter((name) => name.endsWith(".stet"))) {
    const source = readFileSync(new URL(file, folder), "utf8");
    for (const [, name, signature] of source.matchAll(/^export query (\w+)\(([^)]*)/gm)) {
      const parameters = samples.filter(([key]) => signature.includes(`${key}:`));
      await callQuickly(`${file.replace(".stet", "")}/${name}`, Object.fromEntries(parameters));
    }
  }
}

const env = { ...process.env, ADMIN_EMAIL: admin.email, ADMIN_PASSWORD: admin.password };
const server = spawn(PROGRAM, { env, stdio: "ignore", timeout: 120_000 });
try {
  const isUp = () => fetch(`${site}/healthz`).then((reply) => reply.ok, () => false);
  for (let tries = 0; tries < 200 && !(await isUp()); tries++) await sleep(100);
  await call("account/sign_in", admin);
  await tryLongestPiece();
  await tryFullestCalendar();
  await tryEveryQuery();
  await tryIssueDayWithWaste();
  await tryMovesAndCorrections();
  await tryRecordAndWarning();
  await trySearches();
} finally {
  server.kill();
}
