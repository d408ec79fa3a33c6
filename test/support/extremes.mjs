// Nothing that teachers plan keeps a speaker from saying no. An extreme takes one thing that they can
// make large as far as 128 MB goes. Then the screens have to open, and every way of saying no has to
// work, even once the server is full.
import assert from "node:assert/strict"
import { answersOf, call, fill, invite, listed, run } from "./full_server.mjs"
import { permit, term, waysToSayNo } from "./term.mjs"

// A control character takes the most room in JSON.
export const longestTitle = "\u0001".repeat(200)

async function permitted(admin, speaker, count) {
  const ids = await listed(admin, [speaker], Array(count).fill(["silent"]))
  for (const id of ids) await permit(speaker, id)
  return ids
}

// What the screens ask for, on the way to each no.
async function openScreens(admin, ada, corn) {
  for (const name of ["account/me", "permissions/mine"]) await call(ada.cookie, name)
  for (const name of ["permissions/one", "history/of_passage"]) await call(ada.cookie, name, { id: corn })
  for (const name of ["passages/list", "people/list", "handover/teachers"]) await call(admin, name)
  for (const name of ["passages/one", "history/of_passage"]) await call(admin, name, { id: corn })
  await call(admin, "lessons/listing", { passage_id: corn })
}

// Each extreme gets a server of its own, and is given the passages that will get a no.
export async function sayNoAfterEach(extremes) {
  for (const [name, extreme] of Object.entries(extremes)) {
    console.log(name)
    await run(async admin => {
      const scene = await term(admin)
      const { ada, tom } = scene
      const [una, wil] = [await invite(admin, "una", "teacher"), await invite(admin, "wil", "speaker")]
      const [hers, [his]] = [await permitted(admin, ada, 5), await permitted(admin, wil, 1)]
      await extreme(scene, [...hers, his])
      const sayNo = async (way, speaker, corn) => {
        await waysToSayNo[way]({ admin, ada: speaker, corn })
        assert.deepEqual(await answersOf(speaker, [corn], tom.cookie), ["withdrawn"])
      }

      await openScreens(admin, ada, hers[0])
      assert.deepEqual((await call(una.cookie, "lessons/coming")).lessons, [])
      await sayNo("withdrawal", ada, hers[0])

      // A server that's one lesson short of full has no more room for a screen than a full one.
      await fill(tom.cookie)
      await openScreens(admin, ada, hers[1])
      for (const [i, way] of ["withdrawal", "several", "writtenDown", "everything"].entries()) {
        await sayNo(way, ada, hers[i + 1])
      }

      await sayNo("closing", wil, his)
    })
  }
}
