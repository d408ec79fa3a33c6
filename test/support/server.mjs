// Running the built server, signing people in, and calling it as them.
import assert from "node:assert/strict"
import { spawn } from "node:child_process"
import { randomUUID } from "node:crypto"
import { once } from "node:events"
import { mkdtempSync } from "node:fs"
import { setTimeout as sleep } from "node:timers/promises"

const { PROGRAM, URL } = process.env
const password = "a-password"
const settings = { ADMIN_EMAIL: "admin@example.com", ADMIN_PASSWORD: password, SMTP: "log" }
let log = ""

export const printed = pattern => log.match(pattern)

async function logged(pattern) {
  for (let tries = 0; tries < 600; tries++) {
    const found = printed(pattern)
    if (found) return found
    await sleep(100)
  }

  assert.fail(`the server never logged ${pattern}:\n${log}`)
}

export async function post(cookie, name, args = {}) {
  const headers = { cookie, origin: URL, "content-type": "application/json", "idempotency-key": randomUUID() }
  const reply = await fetch(`${URL}/_calls/${name}`, { method: "POST", headers, body: JSON.stringify(args) })
  return { status: reply.status, headers: reply.headers, text: await reply.text() }
}

export async function call(cookie, name, args) {
  const { status, text } = await post(cookie, name, args)
  assert.equal(status, 200, `${name}: ${text}`)
  return JSON.parse(text)
}

async function signIn(email) {
  const { headers } = await post("", "account/sign_in", { email, password })
  return headers.getSetCookie().map(cookie => cookie.split(";")[0]).join("; ")
}

export async function invite(admin, name, role) {
  const email = `${name}@example.com`
  log = ""
  await call(admin, "people/invite", { name, email, role })
  await call("", "reset/set_password", { code: (await logged(/\/reset#([\w.-]+)[^\w.-]/))[1], password })
  return { cookie: await signIn(email), id: (await call(admin, "people/list")).find(it => it.email == email).id }
}

// Starts the built server with no data, runs a check as the first coordinator, and then stops it.
// The check is also given a function that restarts it.
export async function run(check, memory = "128M") {
  const env = { ...process.env, ...settings, STET_MEMORY: memory, DATA: mkdtempSync("data-") }
  let server, exited
  const start = () => {
    log = ""
    server = spawn(PROGRAM, { env, timeout: 300_000 })
    exited = once(server, "close")
    for (const stream of [server.stdout, server.stderr]) stream.on("data", text => (log += text))
    return logged(/^ready /m)
  }
  const stop = () => (server.kill(), exited)
  try {
    await start()
    await check(await signIn("admin@example.com"), () => stop().then(start))
  } finally {
    await stop()
  }
}
