#!/usr/bin/env node
// Thousands of lessons with the longest notes don't keep a speaker from saying no to their passage.
import assert from "node:assert/strict"
import { fill, longestNotes, plan } from "./support/lessons.mjs"
import { answer, answersOf, waysToSayNo } from "./support/passages.mjs"
import { call, run } from "./support/server.mjs"
import { term } from "./support/term.mjs"

for (const [count, memory] of [[4000, "128M"], [8000, "256M"]]) {
  await run(async (admin, restart) => {
    const { ada, tom, corn } = await term(admin)
    await plan(tom, count, () => ({ notes: longestNotes, passage_ids: [corn] }))
    const expectNo = async () => {
      assert.deepEqual(await answersOf(ada, [corn], tom.cookie), ["withdrawn"])
      assert.deepEqual((await call(admin, "history/of_passage", { id: corn }))[0].event, { answered: "withdrawn" })
    }

    for (const [way, sayNo] of Object.entries(waysToSayNo)) {
      await sayNo({ admin, speaker: ada, id: corn })
      await expectNo()
      await restart()
      await expectNo()
      if (way != "closing") await answer(ada, corn, "granted")
    }
  }, memory)
}

await run(async admin => {
  const { ada, tom, corn } = await term(admin)
  await plan(tom, 200, () => ({ notes: longestNotes, passage_ids: [corn] }))
  await fill(tom.cookie)
  await waysToSayNo.withdrawal({ speaker: ada, id: corn })
  assert.deepEqual(await answersOf(ada, [corn], tom.cookie), ["withdrawn"])
})
