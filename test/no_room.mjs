#!/usr/bin/env node
// Fills the built server's memory with lessons, and checks that a speaker can still withdraw, one
// passage or all, and a coordinator can still close their account.
// A scene can't do this: its shortage of memory is so deep that the store's reserve has gone too.
import assert from "node:assert/strict"
import { fill } from "./support/lessons.mjs"
import { answersOf, listed } from "./support/passages.mjs"
import { call, invite, post, run } from "./support/server.mjs"

await run(async admin => {
  const ada = await invite(admin, "ada", "speaker")
  const wil = await invite(admin, "wil", "speaker")
  const tom = (await invite(admin, "tom", "teacher")).cookie
  const hers = await listed(admin, [ada], Array(62).fill(["granted"]))
  const his = await listed(admin, [wil], Array(60).fill(["granted"]))

  // These two have every pair of answers, and far more of each answer than one small change holds.
  const [eva, gil] = [await invite(admin, "eva", "speaker"), await invite(admin, "gil", "coordinator")]
  const kinds = ["silent", "granted", "withdrawn", "not_me"]
  const rows = Array.from({ length: 160 }, (_, i) => [kinds[i % 4], kinds[(i >> 2) % 4]])
  const shared = await listed(admin, [eva, gil], rows)

  await fill(tom)
  await call(ada.cookie, "permissions/withdraw", { id: hers[0] })
  await call(admin, "passages/withdraw_for", { id: hers[1], speaker_id: ada.id })
  await call(ada.cookie, "permissions/withdraw_all")
  assert.deepEqual(await answersOf(ada, hers, tom), Array(62).fill("withdrawn"))
  await fill(tom)
  await call(admin, "people/set_disabled", { id: wil.id, is_disabled: true })
  assert.deepEqual(await answersOf(wil, his, tom), Array(60).fill("withdrawn"))

  // Nobody may close their own account, so trying to withdraws nothing.
  await fill(tom)
  assert.equal((await post(gil.cookie, "people/set_disabled", { id: gil.id, is_disabled: true })).status, 403)

  await call(eva.cookie, "permissions/withdraw_all")
  assert.deepEqual(await answersOf(eva, shared, tom), rows.map(([it]) => (it == "not_me" ? it : "withdrawn")))
  assert.deepEqual(await answersOf(gil, shared, tom), rows.map(([, it]) => it))
  const entries = await call(eva.cookie, "history/of_passage", { id: shared[0] })
  assert.deepEqual(entries.map(it => it.event), [{ answered: "withdrawn" }, "listed"])
  await call(eva.cookie, "permissions/withdraw_all")  // It still gets through with nothing left to end.

  await call(admin, "people/set_disabled", { id: gil.id, is_disabled: true })
  assert.deepEqual(await answersOf(gil, shared, tom), rows.map(([, it]) => (it == "granted" ? "withdrawn" : it)))
  assert.equal((await post(gil.cookie, "account/me")).status, 401)

  // Repeating a no mustn't use up the room that's kept for other people's.
  await fill(tom)
  const statuses = []
  for (let i = 0; i < 20; i++) statuses.push((await post(ada.cookie, "permissions/withdraw", { id: hers[0] })).status)
  assert(statuses.includes(507), "a repeated withdrawal was given room")
})
