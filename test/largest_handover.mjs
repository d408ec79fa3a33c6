#!/usr/bin/env node
// One handover takes 1,000 lessons with the longest titles and notes. And on a full server, People
// still gets what it needs, since that's where an account is closed.
import assert from "node:assert/strict"
import { fill, longestNotes, plan } from "./support/lessons.mjs"
import { listed } from "./support/passages.mjs"
import { call, invite, run } from "./support/server.mjs"

await run(async admin => {
  const [tom, una] = [await invite(admin, "tom", "teacher"), await invite(admin, "una", "teacher")]
  const eva = await invite(admin, "eva", "speaker")
  const passage_ids = await listed(admin, [eva], Array(5).fill(["granted"]))
  const longest = { title: "🌽".repeat(200), date: "9999-01-01", notes: longestNotes, passage_ids }
  const idsOf = async ({ id }) => (await call(admin, "handover/lessons_of", { id })).map(it => it.id)
  await plan(tom, 1000, () => longest)

  const ids = await idsOf(tom)
  const handover = { from_id: tom.id, to_id: una.id, ids }
  assert.deepEqual(await call(admin, "handover/confirm", handover), { handed: 1000, left_out: [] })
  assert.deepEqual([await idsOf(tom), await idsOf(una)], [[], ids])
  assert.deepEqual((await call(una.cookie, "lessons/one", { id: ids[999] })).lesson.plan, longest)

  const left_out = ids.map(id => ({ id, reason: { taught_by: "una" } }))
  assert.deepEqual(await call(admin, "handover/confirm", handover), { handed: 0, left_out })

  await fill(tom.cookie)
  assert.deepEqual((await call(admin, "handover/teachers")).sort(), [tom.id, una.id].sort())
})
