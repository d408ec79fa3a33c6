#!/usr/bin/env node
// On a full server, a no for several passages gets through, and a yes is still all or none.
import assert from "node:assert/strict"
import { fill } from "./support/lessons.mjs"
import { answersOf, listed, questionFor } from "./support/passages.mjs"
import { call, invite, post, run } from "./support/server.mjs"

await run(async admin => {
  const [eva, gil] = [await invite(admin, "eva", "speaker"), await invite(admin, "gil", "speaker")]
  const tom = (await invite(admin, "tom", "teacher")).cookie
  const hers = await listed(admin, [eva], Array(70).fill(["granted"]), "9999-01-31")
  const [ticked, kept] = [hers.slice(0, 60), hers.slice(60)]
  const kinds = ["silent", "granted", "withdrawn", "not_me"]
  const rows = Array.from({ length: 250 }, (_, i) => [kinds[i % 4]])
  const his = (await Promise.all(Array.from({ length: 4 }, () => listed(admin, [gil], rows)))).flat()
  const questions = (speaker, ids) => Promise.all(ids.map(id => questionFor(speaker, id)))
  const seen = await questions(eva, kept)

  await fill(tom)
  assert.deepEqual(await call(eva.cookie, "several/say_no", { ids: ticked }), { changed: 60, left_alone: 0, skipped: 0 })
  assert.deepEqual(await answersOf(eva, hers, tom), [...Array(60).fill("withdrawn"), ...Array(10).fill("granted")])
  const { passages } = await call(eva.cookie, "permissions/mine")
  assert.deepEqual(passages.slice(60).map(it => it.question), seen)

  const { status } = await post(eva.cookie, "several/say_yes", { seen, yes: { renewal: "9999-12-31" } })
  assert([200, 507].includes(status))
  const ends = (await questions(eva, kept)).map(it => it.answer.granted.until)
  assert.deepEqual(ends, Array(10).fill(status == 200 ? "9999-12-31" : "9999-01-31"))

  // He has 1,000 with every kind of answer. A no that's repeated gets no entry, but still makes its
  // screen old. He isn't listed in hers, and sends one of his own twice.
  await fill(tom)
  const [oldScreen] = await questions(gil, [his[2]])
  const tally = await call(gil.cookie, "several/say_no", { ids: [kept[0], his[1], ...his] })
  assert.deepEqual(tally, { changed: 752, left_alone: 248, skipped: 1 })
  assert.deepEqual(await answersOf(gil, his, tom), Array(1000).fill("withdrawn"))
  assert.deepEqual(await answersOf(eva, kept, tom), Array(10).fill("granted"))
  assert.notDeepEqual(await questions(gil, [his[2]]), [oldScreen])
  const histories = await Promise.all(his.slice(0, 4).map(id => call(gil.cookie, "history/of_passage", { id })))
  assert.deepEqual(histories.map(it => it.length), [2, 3, 2, 3])
})
