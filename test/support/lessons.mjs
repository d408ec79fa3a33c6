// Planning many lessons. The built server has the real clock, so their days are in the year 9999.
import assert from "node:assert/strict"
import { call, post } from "./server.mjs"

// An emoji takes the most room in memory, and a control character the most in JSON.
export const longestNotes = "🌽".repeat(2000)
export const longestTitle = "\u0001".repeat(200)

// Plans that many lessons. `details` gives what's particular to each, from its number.
export async function plan(teacher, count, details) {
  const usual = { title: "Stories", date: "9999-09-01", notes: "", passage_ids: [] }
  let next = 0
  const add = async () => {
    while (next < count) await call(teacher.cookie, "lessons/add", { plan: { ...usual, ...details(next++) } })
  }
  await Promise.all(Array.from({ length: 8 }, add))
}

async function addUntilRefused(teacher) {
  const filler = { title: "Filler", date: "9999-01-01", notes: longestNotes, passage_ids: [] }
  for (let sent = 0, refusedInARow = 0; refusedInARow < 300; sent++) {
    assert(sent < 50_000, "the server never ran out of room")
    const { status, text } = await post(teacher, "lessons/add", { plan: filler })
    assert([200, 507].includes(status), text)
    refusedInARow = status == 507 ? refusedInARow + 1 : 0
  }
}

// Plans lessons until the server is full. Several callers get there sooner, and the last makes sure
// that 300 in a row are refused.
export async function fill(teacher) {
  await Promise.all(Array.from({ length: 4 }, () => addUntilRefused(teacher)))
  await addUntilRefused(teacher)
}
