#!/usr/bin/env node
// Thousands of lessons with the longest notes don't keep a speaker from saying no to their passage.
import assert from "node:assert/strict"
import { answersOf, call, fill, run } from "./support/full_server.mjs"
import { longestNotes, permit, plan, term, waysToSayNo } from "./support/term.mjs"

for (const [count, memory] of [[4000, "128M"], [8000, "256M"]]) {
  await run(async (admin, restart) => {
    const scene = await term(admin)
    const { ada, tom, corn } = scene
    await plan(tom, count, () => ({ notes: longestNotes, passage_ids: [corn] }))
    const expectNo = async () => {
      assert.deepEqual(await answersOf(ada, [corn], tom.cookie), ["withdrawn"])
      assert.deepEqual((await call(admin, "history/of_passage", { id: corn }))[0].event, { answered: "withdrawn" })
    }

    for (const [way, sayNo] of Object.entries(waysToSayNo)) {
      await sayNo(scene)
      await expectNo()
      await restart()
      await expectNo()
      if (way != "closing") await permit(ada, corn)
    }
  }, memory)
}

await run(async admin => {
  const scene = await term(admin)
  const { ada, tom, corn } = scene
  await plan(tom, 200, () => ({ notes: longestNotes, passage_ids: [corn] }))
  await fill(tom.cookie)
  await waysToSayNo.withdrawal(scene)
  assert.deepEqual(await answersOf(ada, [corn], tom.cookie), ["withdrawn"])
})
