#!/usr/bin/env node
// One handover takes 1,000 lessons with the longest titles and notes. And on a full server, People
// still gets what it needs, since that's where an account is closed.
import assert from "node:assert/strict"
import { call, fill, invite, listed, run } from "./support/full_server.mjs"

await run(async admin => {
  const [tom, una] = [await invite(admin, "tom", "teacher"), await invite(admin, "una", "teacher")]
  const eva = await invite(admin, "eva", "speaker")
  const passage_ids = await listed(admin, [eva], Array(5).fill(["granted"]))
  const plan = { title: "🌽".repeat(200), date: "9999-01-01", notes: "🌽".repeat(2000), passage_ids }
  const add = async count => {
    for (let i = 0; i < count; i++) await call(tom.cookie, "lessons/add", { plan })
  }
  const idsOf = async ({ id }) => (await call(admin, "handover/lessons_of", { id })).map(it => it.id)
  await Promise.all(Array.from({ length: 10 }, () => add(100)))

  const ids = await idsOf(tom)
  const handover = { from_id: tom.id, to_id: una.id, ids }
  assert.deepEqual(await call(admin, "handover/confirm", handover), { handed: 1000, left_out: [] })
  assert.deepEqual([await idsOf(tom), await idsOf(una)], [[], ids])
  assert.deepEqual((await call(una.cookie, "lessons/one", { id: ids[999] })).lesson.plan, plan)

  const left_out = ids.map(id => ({ id, reason: { taught_by: "una" } }))
  assert.deepEqual(await call(admin, "handover/confirm", handover), { handed: 0, left_out })

  await fill(tom.cookie)
  assert.deepEqual((await call(admin, "handover/teachers")).sort(), [tom.id, una.id].sort())
})
