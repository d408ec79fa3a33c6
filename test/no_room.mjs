#!/usr/bin/env node
// Fills the built server's memory with lessons, and checks that a speaker can still withdraw.
// A scene can't do this: its shortage of memory is so deep that the store's reserve has gone too.
import assert from "node:assert/strict"
import { spawn } from "node:child_process"
import { randomUUID } from "node:crypto"
import { setTimeout as sleep } from "node:timers/promises"

const { PROGRAM, URL } = process.env
const password = "a-password"
const settings = { ADMIN_EMAIL: "admin@example.com", ADMIN_PASSWORD: password, SMTP: "log" }
const server = spawn(PROGRAM, { env: { ...process.env, ...settings, STET_MEMORY: "128M" }, timeout: 300_000 })
let log = ""
for (const stream of [server.stdout, server.stderr]) stream.on("data", text => (log += text))

async function logged(pattern) {
  for (let tries = 0; tries < 600; tries++) {
    const found = log.match(pattern)
    if (found) return found
    await sleep(100)
  }

  assert.fail(`the server never logged ${pattern}:\n${log}`)
}

async function post(cookie, name, args = {}) {
  const headers = { cookie, origin: URL, "content-type": "application/json", "idempotency-key": randomUUID() }
  const reply = await fetch(`${URL}/_calls/${name}`, { method: "POST", headers, body: JSON.stringify(args) })
  return { status: reply.status, headers: reply.headers, text: await reply.text() }
}

async function call(cookie, name, args) {
  const { status, text } = await post(cookie, name, args)
  assert.equal(status, 200, `${name}: ${text}`)
  return JSON.parse(text)
}

async function signIn(email) {
  const { headers } = await post("", "account/sign_in", { email, password })
  return headers.getSetCookie().map(cookie => cookie.split(";")[0]).join("; ")
}

async function invite(admin, name, role) {
  const email = `${name}@example.com`
  log = ""
  await call(admin, "people/invite", { name, email, role })
  await call("", "reset/set_password", { code: (await logged(/\/reset#([\w.-]+)[^\w.-]/))[1], password })
  return { cookie: await signIn(email), id: (await call(admin, "people/list")).find(it => it.email == email).id }
}

async function fill(teacher) {
  const plan = { title: "Filler", date: "9999-01-01", notes: "🌽".repeat(2000), passage_ids: [] }
  for (let sent = 0, refusedInARow = 0; refusedInARow < 300; sent++) {
    assert(sent < 50_000, "the server never ran out of room")
    const { status, text } = await post(teacher, "lessons/add", { plan })
    assert([200, 507].includes(status), text)
    refusedInARow = status == 507 ? refusedInARow + 1 : 0
  }
}

// Lists passages that only this speaker is heard in, and has them permit each.
async function permitted(admin, speaker, count) {
  const ids = []
  for (let i = 0; i < count; i++) {
    const details = { title: randomUUID(), about: "", kept_at: "", speaker_ids: [speaker.id] }
    const id = await call(admin, "passages/add", { details })
    const seen = (await call(speaker.cookie, "permissions/one", { id })).passage.question
    await call(speaker.cookie, "permissions/grant", { seen, terms: { until: "9999-12-31", months: [1], note: "" } })
    ids.push(id)
  }

  return ids
}

async function answersOf(speaker, teacher) {
  const { passages } = await call(teacher, "passages/list")
  return passages.flatMap(it => it.voices).filter(it => it.speaker_id == speaker.id).map(it => it.answer)
}

try {
  await logged(/^ready /m)
  const admin = await signIn("admin@example.com")
  const ada = await invite(admin, "ada", "speaker")
  const wil = await invite(admin, "wil", "speaker")
  const tom = (await invite(admin, "tom", "teacher")).cookie
  const ids = await permitted(admin, ada, 62)
  await permitted(admin, wil, 60)

  await fill(tom)
  await call(ada.cookie, "permissions/withdraw", { id: ids[0] })
  await call(admin, "passages/withdraw_for", { id: ids[1], speaker_id: ada.id })
  await call(ada.cookie, "permissions/withdraw_all")
  assert.deepEqual(await answersOf(ada, tom), Array(62).fill("withdrawn"))
  await fill(tom)
  await call(admin, "people/set_disabled", { id: wil.id, is_disabled: true })
  assert.deepEqual(await answersOf(wil, tom), Array(60).fill("withdrawn"))

  // Repeating a no mustn't use up the room that's kept for other people's.
  await fill(tom)
  const statuses = []
  for (let i = 0; i < 20; i++) statuses.push((await post(ada.cookie, "permissions/withdraw", { id: ids[0] })).status)
  assert(statuses.includes(507), "a repeated withdrawal was given room")
} finally {
  server.kill()
}
