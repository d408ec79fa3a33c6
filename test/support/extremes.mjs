// Nothing that teachers plan keeps a speaker from saying no. An extreme takes one thing that they can
// make large as far as 128 MB goes. Then the screens have to open, and every way of saying no has to
// work, even once the server is full.
import assert from "node:assert/strict"
import { fill } from "./lessons.mjs"
import { answersOf, listed, waysToSayNo } from "./passages.mjs"
import { call, invite, run } from "./server.mjs"
import { term } from "./term.mjs"

// What the screens ask for, on the way to each no.
async function openScreens(admin, speaker, id) {
  for (const name of ["account/me", "permissions/mine"]) await call(speaker.cookie, name)
  for (const name of ["permissions/one", "history/of_passage"]) await call(speaker.cookie, name, { id })
  for (const name of ["passages/list", "people/list", "handover/teachers"]) await call(admin, name)
  for (const name of ["passages/one", "history/of_passage"]) await call(admin, name, { id })
  await call(admin, "lessons/listing", { passage_id: id })
}

// Each extreme gets a server of its own, and is given the passages that will get a no.
export async function sayNoAfterEach(extremes) {
  for (const [name, extreme] of Object.entries(extremes)) {
    console.log(name)
    await run(async admin => {
      const scene = await term(admin)
      const { ada, tom } = scene
      const [una, wil] = [await invite(admin, "una", "teacher"), await invite(admin, "wil", "speaker")]
      const hers = await listed(admin, [ada], Array(5).fill(["granted"]))
      const [his] = await listed(admin, [wil], [["granted"]])
      await extreme(scene, [...hers, his])
      const sayNo = async (way, speaker, id) => {
        await waysToSayNo[way]({ admin, speaker, id })
        assert.deepEqual(await answersOf(speaker, [id], tom.cookie), ["withdrawn"])
      }

      await openScreens(admin, ada, hers[0])
      assert.deepEqual((await call(una.cookie, "lessons/coming")).lessons, [])
      await sayNo("withdrawal", ada, hers[0])

      // A server that's one lesson short of full has no more room for a screen than a full one.
      await fill(tom.cookie)
      await openScreens(admin, ada, hers[1])
      for (const [i, way] of ["withdrawal", "several", "writtenDown", "everything"].entries()) {
        await sayNo(way, ada, hers[i + 1])
      }

      await sayNo("closing", wil, his)
    })
  }
}
