#!/usr/bin/env node
// One save handles 1,000 passages with the longest titles, descriptions and notes. A control
// character takes the most room in JSON, at six bytes.
import assert from "node:assert/strict"
import { allYear } from "./support/passages.mjs"
import { call, invite, post, run } from "./support/server.mjs"

const longest = (size, start = "") => start.padEnd(size, "\u0001")

await run(async admin => {
  const eva = await invite(admin, "eva", "speaker")
  const add = async (first, count) => {
    for (let i = first; i < first + count; i++) {
      const details = { title: longest(200, `${i}.`), about: longest(2000), kept_at: "", speaker_ids: [eva.id] }
      await call(admin, "passages/add", { details })
    }
  }
  const questions = async () => (await call(eva.cookie, "permissions/mine")).passages.map(it => it.question)
  const terms = { until: "9998-12-31", months: allYear, note: longest(500) }
  const all = { changed: 1000, left_alone: 0, skipped: 0 }
  await Promise.all(Array.from({ length: 10 }, (_, i) => add(i * 100, 100)))

  assert.deepEqual(await call(eva.cookie, "several/say_yes", { seen: await questions(), yes: { grant: terms } }), all)
  const renewal = { seen: await questions(), yes: { renewal: "9999-12-31" } }
  assert.deepEqual(await call(eva.cookie, "several/say_yes", renewal), all)
  const renewed = await questions()
  assert.deepEqual(renewed.map(it => it.answer), Array(1000).fill({ granted: { ...terms, until: "9999-12-31" } }))

  // That screen is now old, and the refusal names every one of its passages.
  const { status, text } = await post(eva.cookie, "several/say_yes", renewal)
  const refusal = JSON.parse(text)
  const ids = renewed.map(it => it.passage_id)
  assert.equal(status, 400)
  assert.deepEqual([refusal, ...refusal.others].map(it => it.field), ids)

  // With many more, a save is too large, and changes nothing.
  await Promise.all(Array.from({ length: 10 }, (_, i) => add(1000 + i * 160, 160)))
  const before = await questions()
  const waiting = before.filter(it => it.answer == "silent")
  assert.equal((await post(eva.cookie, "several/say_yes", { seen: waiting, yes: { grant: terms } })).status, 413)
  assert.deepEqual(await questions(), before)

  assert.deepEqual(await call(eva.cookie, "several/say_no", { ids }), all)
}, "1G")
