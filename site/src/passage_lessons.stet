// The coming lessons on a passage's screen, which opens without waiting for them, since a no is
// written down there.
import time { Date }
import ../../src/lessons { Lesson }
import ./lesson_card { LessonCard }
import ./long_list { ListAwaited, ListOffer }

pub view PassageLessons(passage_id: Text, today: Date, coordinates: Bool) {
  var is_asked_for = false

  if @is_asked_for {
    <AllLessons passage_id={passage_id} today={today} coordinates={coordinates}/>
  } else {
    <ShortList
      passage_id={passage_id}
      today={today}
      coordinates={coordinates}
      on.ask={@is_asked_for = true}
    />
  }
}

view ShortList(passage_id: Text, today: Date, coordinates: Bool, on.ask) {
  live listing = Server.lessons.listing(passage_id)
  live has_failed = @listing.failure is not none

  if @listing is none | some(:whole([])) and not @has_failed { return }
  <Section coordinates={coordinates}>
    match @listing {
      none => <ListAwaited has_failed={@has_failed}/>
      some(:too_long(count)) => <ListOffer count={count} on.ask={on.ask()}/>
      some(:whole(lessons)) => <Cards lessons={lessons} today={today} coordinates={coordinates}/>
    }
  </Section>
}

view AllLessons(passage_id: Text, today: Date, coordinates: Bool) {
  live all = Server.lessons.of_passage(passage_id)

  <Section coordinates={coordinates}>
    if @all is some(lessons) {
      <Cards lessons={lessons} today={today} coordinates={coordinates}/>
    } else {
      <ListAwaited has_failed={@all.failure is not none}/>
    }
  </Section>
}

view Section(coordinates: Bool, children: view()) {
  <section class="stack listing">
    <h2>
      if coordinates { "Coming lessons that list it" } else { "Your coming lessons that list it" }
    </h2>
    children()
  </section>
}

view Cards(lessons: [Lesson], today: Date, coordinates: Bool) {
  for lesson in lessons {
    <LessonCard lesson={lesson} today={today} shows_teacher={coordinates}/>
  }
}
