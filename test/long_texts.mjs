#!/usr/bin/env node
// A server that's filled with long notes, or with long titles on many days, still takes every no.
import { sayNoAfterEach } from "./support/extremes.mjs"
import { longestNotes, longestTitle, plan } from "./support/lessons.mjs"

const dayNumber = i => new Date(Date.UTC(9000, 0, 1 + i)).toISOString().slice(0, 10)

await sayNoAfterEach({
  notes: ({ tom }, passage_ids) => plan(tom, 5000, () => ({ notes: longestNotes, passage_ids })),
  titlesAndDays: ({ tom }, passage_ids) =>
    plan(tom, 20_000, i => ({ title: longestTitle, date: dayNumber(i), passage_ids })),
})
