// Listing passages, and answering for them. The built server has the real clock, so a permission
// runs into the year 9999.
import { randomUUID } from "node:crypto"
import { call } from "./server.mjs"

export const allYear = [1, 2, 3, 4, 5, 6, 7, 8, 9, 10, 11, 12]

export async function questionFor(speaker, id) {
  return (await call(speaker.cookie, "permissions/one", { id })).passage.question
}

// `kind` is "granted", "withdrawn", "not_me" or "silent".
export async function answer(speaker, id, kind, until = "9999-12-31") {
  const [seen, terms] = [await questionFor(speaker, id), { until, months: allYear, note: "" }]
  if (kind == "granted") await call(speaker.cookie, "permissions/grant", { seen, terms })
  if (kind == "withdrawn") await call(speaker.cookie, "permissions/withdraw", { id })
  if (kind == "not_me") await call(speaker.cookie, "permissions/say_not_me", { seen })
}

// Lists a passage for each row of answers, and has each speaker give theirs.
export async function listed(admin, speakers, rows, until) {
  const ids = []
  for (const kinds of rows) {
    const details = { title: randomUUID(), about: "", kept_at: "", speaker_ids: speakers.map(it => it.id) }
    const id = await call(admin, "passages/add", { details })
    for (const [i, speaker] of speakers.entries()) await answer(speaker, id, kinds[i], until)
    ids.push(id)
  }

  return ids
}

// A full server can't send a teacher a long register all at once.
export async function answersOf(speaker, ids, teacher) {
  const kinds = []
  for (const id of ids) {
    const { voices } = (await call(teacher, "passages/one", { id })).passage
    const saved = voices.find(it => it.speaker_id == speaker.id).answer
    kinds.push(saved.granted ? "granted" : saved)
  }

  return kinds
}

// Each way of ending a speaker's permission for a passage. Closing their account signs them out, so
// it comes last.
export const waysToSayNo = {
  withdrawal: ({ speaker, id }) => call(speaker.cookie, "permissions/withdraw", { id }),
  everything: ({ speaker }) => call(speaker.cookie, "permissions/withdraw_all"),
  several: ({ speaker, id }) => call(speaker.cookie, "several/say_no", { ids: [id] }),
  writtenDown: ({ admin, speaker, id }) => call(admin, "passages/withdraw_for", { id, speaker_id: speaker.id }),
  closing: ({ admin, speaker }) => call(admin, "people/set_disabled", { id: speaker.id, is_disabled: true }),
}
