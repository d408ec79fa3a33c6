// The small program that the scripts about many lessons start from.
import { plan } from "./lessons.mjs"
import { listed } from "./passages.mjs"
import { invite } from "./server.mjs"

// Ada permits Corn, and hasn't answered for Cane. Tom teaches Planting with Corn, and Baskets with Cane.
export async function term(admin) {
  const [ada, tom] = [await invite(admin, "ada", "speaker"), await invite(admin, "tom", "teacher")]
  const [corn, cane] = await listed(admin, [ada], [["granted"], ["silent"]])
  await plan(tom, 1, () => ({ title: "Planting", date: "9999-03-08", passage_ids: [corn] }))
  await plan(tom, 1, () => ({ title: "Baskets", date: "9999-03-20", passage_ids: [cane] }))
  return { admin, ada, tom, corn }
}
