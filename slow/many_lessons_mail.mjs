#!/usr/bin/env node
// A teacher with thousands of the longest lessons still gets their one mail about a withdrawal. This
// waits out the real two minutes.
import assert from "node:assert/strict"
import { setTimeout as sleep } from "node:timers/promises"
import { printed, run } from "../test/support/full_server.mjs"
import { longestNotes, plan, term, waysToSayNo } from "../test/support/term.mjs"

await run(async (admin, restart) => {
  const scene = await term(admin)
  await plan(scene.tom, 4000, () => ({ notes: longestNotes, passage_ids: [scene.corn] }))
  await waysToSayNo.withdrawal(scene)
  await restart()
  await sleep(150_000)
  assert.equal(printed(/Please replace it before class/g)?.length, 1)
  assert.deepEqual(printed(/\w+ \d+, 9999/g), ["March 8, 9999", "March 20, 9999", "September 1, 9999"])
})
