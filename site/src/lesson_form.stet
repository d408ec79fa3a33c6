// The screens where a teacher plans a lesson, changes one, or copies one to a new day.
import editing { Draft }
import router
import ../../src/lessons { Plan }
import ../../src/passages { Register }
import ./layout { Field, Shell }
import ./lesson_passages { LessonPassages }

view NewLessonScreen() at "/lessons/new" in Shell {
  live register = await Server.passages.list()

  <NewLessonForm heading="Plan a lesson" original={none} register={@register}/>
}

view CopyLessonScreen(id: Text) at "/lessons/{id}/copy" in Shell {
  live register = await Server.passages.list()
  live shown = await Server.lessons.one(id)

  <NewLessonForm
    heading="Copy a lesson to a new day"
    original={@shown.lesson.plan}
    register={@register}
  />
}

view NewLessonForm(heading: Str, original: Plan?, register: Register) {
  var draft = Draft<Plan>.blank().preset((edit new) => {
    if original is some(plan) {
      new.title.set(plan.title)
      new.notes.set(plan.notes)
      new.passage_ids.set(plan.passage_ids)
    }
  })

  <title>{heading}</title>
  <main class="flow reading">
    <h1>{heading}</h1>
    <form
      class="card"
      edits={edit @draft}
      key={1}
      on.submit={
        id = await Server.lessons.add(form)
        router.push("/lessons/{id}")
      }
    >
      <PlanFields plan={edit @draft} register={register} on.cancel={router.push("/lessons")}/>
    </form>
  </main>
}

// `replace` is a passage to offer replacements for straight away.
view EditLessonScreen(id: Text, replace: Text? = none) at "/lessons/{id}/edit" in Shell {
  live register = await Server.passages.list()
  live shown = await Server.lessons.one(id)
  var draft = Draft.of(@shown.lesson.plan)

  <title>"Edit a lesson"</title>
  <main class="flow reading">
    <h1>"Edit a lesson"</h1>
    <form
      class="card"
      edits={edit @draft}
      key={id}
      on.submit={
        await Server.lessons.update(id, form)
        router.push("/lessons/{id}")
      }
    >
      <PlanFields
        plan={edit @draft}
        register={@register}
        replace={replace}
        on.cancel={router.push("/lessons/{id}")}
      />
    </form>
  </main>
}

view PlanFields(edit plan: Draft<Plan>, register: Register, replace: Text? = none, on.cancel) {
  // Nothing is judged until there's a day to judge it for.
  live day = if @plan.date.value() is some(date) and date >= register.today {
    some(date)
  } else {
    none
  }

  <div class="title-and-date">
    <Field label="Title" value={edit @plan.title} required/>
    <Field label="Date" type="date" value={edit @plan.date} required/>
  </div>
  <fieldset name="passage_ids" form-part={edit @plan.passage_ids}>
    <legend>"Passages"</legend>
    <LessonPassages
      ids={@plan.passage_ids.value() else []}
      register={register.passages}
      day={@day}
      replace={replace}
      on.change={@plan.passage_ids.set(value)}
    />
  </fieldset>
  <label>
    "Notes for yourself and the coordinators (optional)"
    <textarea value={edit @plan.notes}></textarea>
  </label>
  <footer>
    <button type="button" on.click={on.cancel()}>"Cancel"</button>
    <button class="primary">"Save the lesson"</button>
  </footer>
}
