// What the scripts about many lessons share. The built server has the real clock, so their days are
// in the year 9999.
import { call, invite, listed } from "./full_server.mjs"

export async function permit(speaker, id) {
  const seen = (await call(speaker.cookie, "permissions/one", { id })).passage.question
  const terms = { until: "9999-12-31", months: [1, 2, 3, 4, 5, 6, 7, 8, 9, 10, 11, 12], note: "" }
  await call(speaker.cookie, "permissions/grant", { seen, terms })
}

// Plans that many lessons. `details` gives what's particular to each, from its number.
export async function plan(teacher, count, details) {
  const usual = { title: "Stories", date: "9999-09-01", notes: "", passage_ids: [] }
  let next = 0
  const add = async () => {
    while (next < count) await call(teacher.cookie, "lessons/add", { plan: { ...usual, ...details(next++) } })
  }
  await Promise.all(Array.from({ length: 8 }, add))
}

export const longestNotes = "🌽".repeat(2000)

// Ada permits Corn, and hasn't answered for Cane. Tom teaches Planting with Corn, and Baskets with Cane.
export async function term(admin) {
  const [ada, tom] = [await invite(admin, "ada", "speaker"), await invite(admin, "tom", "teacher")]
  const [corn, cane] = await listed(admin, [ada], [["silent"], ["silent"]])
  await permit(ada, corn)
  await plan(tom, 1, () => ({ title: "Planting", date: "9999-03-08", passage_ids: [corn] }))
  await plan(tom, 1, () => ({ title: "Baskets", date: "9999-03-20", passage_ids: [cane] }))
  return { admin, ada, tom, corn }
}

// Each way of ending Ada's permission for Corn. Closing her account signs her out, so it comes last.
export const waysToSayNo = {
  withdrawal: ({ ada, corn }) => call(ada.cookie, "permissions/withdraw", { id: corn }),
  everything: ({ ada }) => call(ada.cookie, "permissions/withdraw_all"),
  several: ({ ada, corn }) => call(ada.cookie, "several/say_no", { ids: [corn] }),
  writtenDown: ({ admin, ada, corn }) => call(admin, "passages/withdraw_for", { id: corn, speaker_id: ada.id }),
  closing: ({ admin, ada }) => call(admin, "people/set_disabled", { id: ada.id, is_disabled: true }),
}
