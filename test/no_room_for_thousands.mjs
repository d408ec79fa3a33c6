#!/usr/bin/env node
// With this many permissions, a full server runs out of memory while it's still working out the
// withdrawal of them all. That stops the change, where a smaller one is refused.
import assert from "node:assert/strict"
import { fill } from "./support/lessons.mjs"
import { answersOf, listed } from "./support/passages.mjs"
import { call, invite, run } from "./support/server.mjs"

await run(async admin => {
  const [ada, wil] = [await invite(admin, "ada", "speaker"), await invite(admin, "wil", "speaker")]
  const tom = (await invite(admin, "tom", "teacher")).cookie
  const rows = Array(250).fill(["granted", "granted"])
  const batches = await Promise.all(Array.from({ length: 10 }, () => listed(admin, [ada, wil], rows)))

  await fill(tom)
  await Promise.all([
    call(ada.cookie, "permissions/withdraw_all"),
    call(admin, "people/set_disabled", { id: wil.id, is_disabled: true }),
  ])
  for (const speaker of [ada, wil]) {
    const answers = await Promise.all(batches.map(ids => answersOf(speaker, ids, tom)))
    assert.deepEqual(answers.flat(), Array(2500).fill("withdrawn"))
  }
})
