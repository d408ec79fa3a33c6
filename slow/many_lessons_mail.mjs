#!/usr/bin/env node
// A teacher with thousands of the longest lessons still gets their one mail about a withdrawal. This
// waits out the real two minutes.
import assert from "node:assert/strict"
import { setTimeout as sleep } from "node:timers/promises"
import { longestNotes, plan } from "../test/support/lessons.mjs"
import { waysToSayNo } from "../test/support/passages.mjs"
import { printed, run } from "../test/support/server.mjs"
import { term } from "../test/support/term.mjs"

await run(async (admin, restart) => {
  const { ada, tom, corn } = await term(admin)
  await plan(tom, 4000, () => ({ notes: longestNotes, passage_ids: [corn] }))
  await waysToSayNo.withdrawal({ speaker: ada, id: corn })
  await restart()
  await sleep(150_000)
  assert.equal(printed(/Please replace it before class/g)?.length, 1)
  assert.deepEqual(printed(/\w+ \d+, 9999/g), ["March 8, 9999", "March 20, 9999", "September 1, 9999"])
})
