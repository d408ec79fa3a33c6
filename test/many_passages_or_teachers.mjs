#!/usr/bin/env node
// A server that's filled with lessons of many passages, or of many teachers, still takes every no.
import { sayNoAfterEach } from "./support/extremes.mjs"
import { longestTitle, plan } from "./support/lessons.mjs"
import { listed } from "./support/passages.mjs"
import { invite } from "./support/server.mjs"

await sayNoAfterEach({
  async passages({ admin, ada, tom }, ids) {
    const passage_ids = [...ids, ...(await listed(admin, [ada], Array(200).fill(["silent"])))]
    await plan(tom, 800, () => ({ title: longestTitle, passage_ids }))
  },
  async teachers({ admin }, passage_ids) {
    for (let i = 0; i < 60; i++) await plan(await invite(admin, `t${i}`, "teacher"), 1, () => ({ passage_ids }))
  },
})
