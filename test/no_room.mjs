#!/usr/bin/env node
// Fills the built server's memory with lessons, and checks that a speaker can still withdraw.
// A scene can't do this: its shortage of memory is so deep that the store's reserve has gone too.
import assert from "node:assert/strict"
import { spawn } from "node:child_process"
import { randomUUID } from "node:crypto"
import { setTimeout as sleep } from "node:timers/promises"

const { PROGRAM, URL } = process.env
const password = "a-password"
const settings = { ADMIN_EMAIL: "admin@example.com", ADMIN_PASSWORD: password, SMTP: "log" }
const server = spawn(PROGRAM, { env: { ...process.env, ...settings, STET_MEMORY: "128M" }, timeout: 300_000 })
let log = ""
for (const stream of [server.stdout, server.stderr]) stream.on("data", text => (log += text))

async function logged(pattern) {
  for (let tries = 0; tries < 600; tries++) {
    const found = log.match(pattern)
    if (found) return found
    await sleep(100)
  }

  assert.fail(`the server never logged ${pattern}:\n${log}`)
}

async function post(cookie, name, args = {}) {
  const headers = { cookie, origin: URL, "content-type": "application/json", "idempotency-key": randomUUID() }
  const reply = await fetch(`${URL}/_calls/${name}`, { method: "POST", headers, body: JSON.stringify(args) })
  return { status: reply.status, headers: reply.headers, text: await reply.text() }
}

async function call(cookie, name, args) {
  const { status, text } = await post(cookie, name, args)
  assert.equal(status, 200, `${name}: ${text}`)
  return JSON.parse(text)
}

async function signIn(email) {
  const { headers } = await post("", "account/sign_in", { email, password })
  return headers.getSetCookie().map(cookie => cookie.split(";")[0]).join("; ")
}

async function invite(admin, name, role) {
  const email = `${name}@example.com`
  log = ""
  await call(admin, "people/invite", { name, email, role })
  await call("", "reset/set_password", { code: (await logged(/\/reset#([\w.-]+)[^\w.-]/))[1], password })
  return { cookie: await signIn(email), id: (await call(admin, "people/list")).find(it => it.email == email).id }
}

async function fill(teacher) {
  const plan = { title: "Filler", date: "9999-01-01", notes: "🌽".repeat(2000), passage_ids: [] }
  for (let sent = 0, refusedInARow = 0; refusedInARow < 300; sent++) {
    assert(sent < 50_000, "the server never ran out of room")
    const { status, text } = await post(teacher, "lessons/add", { plan })
    assert([200, 507].includes(status), text)
    refusedInARow = status == 507 ? refusedInARow + 1 : 0
  }
}

// Lists a passage for each row of answers, and has each speaker give theirs.
async function listed(admin, speakers, rows) {
  const ids = []
  for (const answers of rows) {
    const details = { title: randomUUID(), about: "", kept_at: "", speaker_ids: speakers.map(it => it.id) }
    const id = await call(admin, "passages/add", { details })
    for (const [i, { cookie }] of speakers.entries()) {
      const seen = (await call(cookie, "permissions/one", { id })).passage.question
      const terms = { until: "9999-12-31", months: [1], note: "" }
      if (answers[i] == "granted") await call(cookie, "permissions/grant", { seen, terms })
      if (answers[i] == "withdrawn") await call(cookie, "permissions/withdraw", { id })
      if (answers[i] == "not_me") await call(cookie, "permissions/say_not_me", { seen })
    }

    ids.push(id)
  }

  return ids
}

async function answersOf(speaker, teacher) {
  const { passages } = await call(teacher, "passages/list")
  const voices = passages.flatMap(it => it.voices).filter(it => it.speaker_id == speaker.id)
  return voices.map(it => (it.answer.granted ? "granted" : it.answer))
}

try {
  await logged(/^ready /m)
  const admin = await signIn("admin@example.com")
  const ada = await invite(admin, "ada", "speaker")
  const wil = await invite(admin, "wil", "speaker")
  const tom = (await invite(admin, "tom", "teacher")).cookie
  const ids = await listed(admin, [ada], Array(62).fill(["granted"]))
  await listed(admin, [wil], Array(60).fill(["granted"]))

  // These two have every pair of answers, and far more of each answer than one small change holds.
  const [eva, gil] = [await invite(admin, "eva", "speaker"), await invite(admin, "gil", "coordinator")]
  const kinds = ["silent", "granted", "withdrawn", "not_me"]
  const rows = Array.from({ length: 800 }, (_, i) => [kinds[i % 4], kinds[(i >> 2) % 4]])
  const shared = await listed(admin, [eva, gil], rows)

  await fill(tom)
  await call(ada.cookie, "permissions/withdraw", { id: ids[0] })
  await call(admin, "passages/withdraw_for", { id: ids[1], speaker_id: ada.id })
  await call(ada.cookie, "permissions/withdraw_all")
  assert.deepEqual(await answersOf(ada, tom), Array(62).fill("withdrawn"))
  await fill(tom)
  await call(admin, "people/set_disabled", { id: wil.id, is_disabled: true })
  assert.deepEqual(await answersOf(wil, tom), Array(60).fill("withdrawn"))

  // Nobody may close their own account, so trying to withdraws nothing.
  await fill(tom)
  assert.equal((await post(gil.cookie, "people/set_disabled", { id: gil.id, is_disabled: true })).status, 403)

  // A second press also gets through, and adds nothing to the history.
  for (let press = 0; press < 2; press++) await call(eva.cookie, "permissions/withdraw_all")
  assert.deepEqual(await answersOf(eva, tom), rows.map(([it]) => (it == "not_me" ? it : "withdrawn")))
  assert.deepEqual(await answersOf(gil, tom), rows.map(([, it]) => it))
  const entries = await call(eva.cookie, "history/of_passage", { id: shared[0] })
  assert.deepEqual(entries.map(it => it.event), [{ answered: "withdrawn" }, "listed"])

  await fill(tom)
  await call(admin, "people/set_disabled", { id: gil.id, is_disabled: true })
  assert.deepEqual(await answersOf(gil, tom), rows.map(([, it]) => (it == "granted" ? "withdrawn" : it)))
  assert.equal((await post(gil.cookie, "account/me")).status, 401)

  // Repeating a no mustn't use up the room that's kept for other people's.
  await fill(tom)
  const statuses = []
  for (let i = 0; i < 20; i++) statuses.push((await post(ada.cookie, "permissions/withdraw", { id: ids[0] })).status)
  assert(statuses.includes(507), "a repeated withdrawal was given room")
} finally {
  server.kill()
}
