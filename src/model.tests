// Runs generated steps on the server and on a plain model of NOTES.md, and compares the two after
// each. The model shares no code with the server, and has to stay that way.
import calls { Seen }
import time { Date }
import server/scenarios { TestClient, kill, start, wait }
import ../share/one_yes { Yes }
import ../share/permission { Answer, Terms, date, obstacles }
import ./account { signed_in }
import ./history
import ./lessons { planned }
import ./main { play }
import ./passages { change_passage, details, listed }
import ./people { invited }
import ./permissions { Question, question_for }
import ./several { Tally, saying_no, seeing }
import ./handover

type Speaker = ada | wil
type Story = fire | corn
type Teacher = tom | una

fn Teacher.other(self) -> Teacher {
  if self is :tom { :una } else { :tom }
}

// These straddle the end of a month, and the scene starts on the first of them.
table Day  | text: Str {
  march_1  | "2027-03-01"
  march_2  | "2027-03-02"
  march_31 | "2027-03-31"
  april_1  | "2027-04-01"
}

type Season = march | april | both
type Screen = fresh | left_open
type Ticks = only(Story) | both

fn Ticks.stories(self) -> List<Story> {
  if self is :only(story) { [story] } else { [:fire, :corn] }
}

type Step =
  | grant(Speaker, Story, Screen, Day, Season)
  | say_not_me(Speaker, Story, Screen)
  | withdraw(Speaker, Story)
  | renew_several(Speaker, Ticks, Screen, Day)
  | grant_several(Speaker, Ticks, Screen, Day, Season)
  | say_no_to_several(Speaker, Ticks)
  | withdraw_all(Speaker)
  | withdraw_for(Speaker, Story)
  | close_and_reopen(Speaker)
  | open_screen(Speaker, Story)
  | toggle_wil(Story)
  | plan(Day, Story)
  | hand_over(Teacher)  // Tries to give the other teacher every lesson that was ever planned.
  | next_day
  | crash

type Steps = List<Step> where it.size <= 20

// ## The model

// One speaker's part in one passage. `answers` has all that they've said, oldest first.
data Part {
  is_heard: Bool = true,
  answers: List<Answer> = [],
  count_on_screen: Int = 0,
  was_withdrawn_since_screen: Bool = false,
}

fn Part.answer(self) -> Answer { @answers.last() else :silent }

fn Part.is_shown_by(self, screen: Screen) -> Bool {
  @is_heard
    and (screen is :fresh
      or (@count_on_screen == @answers.size and not @was_withdrawn_since_screen))
}

fn Part.says_yes(self, day: Date) -> Bool {
  @answer() is :granted(terms) and day <= terms.until and terms.months.has(day.month)
}

fn Part.says_no(self, day: Date) -> Bool {
  @answer() is :withdrawn | :not_me
    or (@answer() is :granted(terms) and not terms.months.has(day.month))
}

data Class { day: Date, story: Story, teacher: Teacher = :tom }

type Model {
  today: Date,
  parts: List<Part> = List.filled(4, Part {}),
  lessons: List<Class> = [],
  last_tally: Tally = Tally {},
  last_handed: Int = 0,
}

fn place(speaker: Speaker, story: Story) -> Int { Int(speaker) * 2 + Int(story) }

fn Model.heard_in(self, story: Story) -> List<Part> {
  Speaker.all.map(speaker => copy @parts[place(speaker, story)]).filter(part => part.is_heard)
}

fn terms_for(until: Day, season: Season) -> Terms {
  Terms {
    until: date(until.text),
    months: match season {
      :march => [3]
      :april => [4]
      :both => [3, 4]
    },
  }
}

// A yes for several is tried on a copy, one passage after another. `new_terms` is given each one's
// answer, and returns none if that's of the wrong kind.
fn Model.say_yes(
  edit self,
  speaker: Speaker,
  ticks: Ticks,
  screen: Screen,
  new_terms: fn(Answer) -> Terms?,
) -> Bool {
  var parts = copy @parts, tally = Tally {}
  for story in ticks.stories() {
    edit part = parts[place(speaker, story)]
    if not part.is_shown_by(screen) { return false }
    terms = new_terms(part.answer()) else return false
    if part.answer() == :granted(terms) {
      tally.left_alone += 1
      continue
    }

    if not @today.through(terms.until).any(day => terms.months.has(day.month)) { return false }
    part.answers.push(:granted(terms))
    tally.changed += 1
  }

  (@parts, @last_tally) = (parts, tally)
  true
}

// Returns whether the step is accepted.
fn Model.apply(edit self, step: Step) -> Bool {
  match step {
    :grant(speaker, story, screen, until, season) => {
      terms = terms_for(until, season)
      covers_a_day = @today.through(terms.until).any(day => terms.months.has(day.month))
      edit part = @parts[place(speaker, story)]
      if not (covers_a_day and part.is_shown_by(screen)) { return false }
      part.answers.push(:granted(terms))
    }
    :say_not_me(speaker, story, screen) => {
      edit part = @parts[place(speaker, story)]
      if not part.is_shown_by(screen) { return false }
      part.answers.push(:not_me)
    }
    :withdraw(speaker, story) => {
      edit part = @parts[place(speaker, story)]
      if not part.is_heard { return false }
      part.answers.push(:withdrawn)
    }
    :renew_several(speaker, ticks, screen, day) => {
      until = date(day.text)
      return until >= @today and @say_yes(speaker, ticks, screen, answer => {
        :granted(terms) = answer else return none
        Terms { ..terms, until: max(until, terms.until) }
      })
    }
    :grant_several(speaker, ticks, screen, until, season) => return @say_yes(
      speaker,
      ticks,
      screen,
      answer => {
        if answer is :silent { terms_for(until, season) } else { none }
      },
    )
    :say_no_to_several(speaker, ticks) => {
      @last_tally = Tally {}
      for story in ticks.stories() {
        if @apply(:withdraw(speaker, story)) {
          @last_tally.changed += 1
        } else {
          @last_tally.skipped += 1
        }
      }
    }
    :withdraw_all(speaker) => for story in Story.all {
      edit part = @parts[place(speaker, story)]
      part.was_withdrawn_since_screen = true
      if part.is_heard and part.answer() is not :not_me { part.answers.push(:withdrawn) }
    }
    :withdraw_for(speaker, story) => {
      edit part = @parts[place(speaker, story)]
      if not part.is_heard { return false }
      part.was_withdrawn_since_screen = true
      if part.answer() is not :withdrawn { part.answers.push(:withdrawn) }
    }
    :close_and_reopen(speaker) => for story in Story.all {
      edit part = @parts[place(speaker, story)]
      part.was_withdrawn_since_screen = true
      if part.answer() is :granted(_) { part.answers.push(:withdrawn) }
    }
    :open_screen(speaker, story) => {
      edit part = @parts[place(speaker, story)]
      if not part.is_heard { return false }
      part.count_on_screen = part.answers.size
      part.was_withdrawn_since_screen = false
    }
    :toggle_wil(story) => {
      edit part = @parts[place(:wil, story)]
      if part.answer() is :granted(_) | :withdrawn { return false }
      part.is_heard = not part.is_heard
    }
    :plan(day, story) => {
      on = date(day.text)
      if on < @today or @heard_in(story).any(part => part.says_no(on)) { return false }
      @lessons.push(Class { day: on, story })
    }
    :hand_over(giver) => {
      @last_handed = 0
      for i in 0..@lessons.size {
        Class { day, story, teacher } = @lessons[i]
        if teacher != giver or day < @today { continue }
        if @heard_in(story).any(part => part.says_no(day)) { continue }
        @lessons[i].teacher = giver.other()
        @last_handed += 1
      }
    }
    :next_day => @today = @today.plus_days(1) else never
    :crash => {}
  }

  true
}

// ## The server

// `screens` are those that were left open, in the order of the model's parts.
type Office {
  admin: TestClient,
  teachers: List<TestClient>,
  teacher_ids: List<Text>,
  speakers: List<TestClient>,
  speaker_ids: List<Text>,
  story_ids: List<Text>,
  screens: List<Question>,
  lesson_ids: List<Text> = [],
  last_tally: Tally = Tally {},
  last_handed: Int = 0,
}

fn Office.new() -> Office {
  admin = signed_in("admin")
  staff = Teacher.all.map(teacher => invited(teacher.name, :teacher))
  (teachers, teacher_ids) = (staff.map(it => copy it.0), staff.map(it => copy it.1))
  people = Speaker.all.map(speaker => invited(speaker.name))
  (speakers, speaker_ids) = (people.map(it => copy it.0), people.map(it => copy it.1))
  story_ids = Story.all.map(story => listed(admin, story.name, speaker_ids))
  screens = speakers.flat_map(speaker => story_ids.map(id => question_for(speaker, id)))
  Office { admin, teachers, teacher_ids, speakers, speaker_ids, story_ids, screens }
}

fn Office.seen(self, speaker: Speaker, story: Story, screen: Screen) -> Seen<Question> {
  if screen is :left_open { return Seen.of(@screens[place(speaker, story)]) }
  Seen.of(question_for(@speakers[Int(speaker)], @story_ids[Int(story)]))
}

fn Office.say_yes(edit self, speaker: Speaker, ticks: Ticks, screen: Screen, yes: Yes) {
  ticked = ticks.stories().map(story => copy @seen(speaker, story, screen).value)
  @last_tally = @speakers[Int(speaker)].send(Server.several.say_yes(seeing(ticked), yes))
}

// Fails if the step is refused.
fn Office.apply(edit self, step: Step) {
  match step {
    :grant(speaker, story, screen, until, season) => @speakers[Int(speaker)].send(
      Server.permissions.grant(@seen(speaker, story, screen), terms_for(until, season))
    )
    :say_not_me(speaker, story, screen) =>
      @speakers[Int(speaker)].send(Server.permissions.say_not_me(@seen(speaker, story, screen)))
    :withdraw(speaker, story) =>
      @speakers[Int(speaker)].send(Server.permissions.withdraw(@story_ids[Int(story)]))
    :renew_several(speaker, ticks, screen, until) =>
      @say_yes(speaker, ticks, screen, :renewal(date(until.text)))
    :grant_several(speaker, ticks, screen, until, season) =>
      @say_yes(speaker, ticks, screen, :grant(terms_for(until, season)))
    :say_no_to_several(speaker, ticks) => {
      ids = ticks.stories().map(story => copy @story_ids[Int(story)])
      @last_tally = @speakers[Int(speaker)].send(saying_no(ids))
    }
    :withdraw_all(speaker) => @speakers[Int(speaker)].send(Server.permissions.withdraw_all())
    :withdraw_for(speaker, story) =>
      @admin.send(Server.passages.withdraw_for(@story_ids[Int(story)], @speaker_ids[Int(speaker)]))
    :close_and_reopen(speaker) => {
      for is_closed in [true, false] {
        @admin.send(Server.people.set_disabled(@speaker_ids[Int(speaker)], is_closed))
      }

      @speakers[Int(speaker)] = signed_in(speaker.name)
    }
    :open_screen(speaker, story) =>
      @screens[place(speaker, story)] = @seen(speaker, story, :fresh).value
    :toggle_wil(story) => {
      id = @story_ids[Int(story)]
      is_heard = @admin.send(Server.passages.one(id)).passage.voices.size == 2
      change_passage(
        @admin,
        id,
        details(story.name, if is_heard { [@speaker_ids[0]] } else { @speaker_ids }),
      )
    }
    :plan(day, story) => @lesson_ids.push(planned(@teachers[0], day.text, [@story_ids[Int(story)]]))
    :hand_over(giver) => {
      (from_id, to_id) = (@teacher_ids[Int(giver)], @teacher_ids[Int(giver.other())])
      @last_handed = @admin.send(Server.handover.confirm(from_id, to_id, @lesson_ids)).handed
    }
    :next_day => wait(24h)
    :crash => {
      kill()
      start([])
    }
  }
}

fn Office.expect_to_match(self, model: Model) {
  expect @last_tally == model.last_tally and @last_handed == model.last_handed
  for story in Story.all {
    id = @story_ids[Int(story)]
    shown = @teachers[0].send(Server.passages.one(id))
    expect shown.today == model.today
    expect shown.passage.voices.map(it => it.answer) == model.heard_in(story).map(it => it.answer())
    for speaker in Speaker.all {
      entries = @speakers[Int(speaker)].send(Server.history.of_passage(id)).reversed()
      answers =
        entries.filter_map(it => if it.event is :answered(answer) { some(answer) } else { none })
      expect answers == model.parts[place(speaker, story)].answers
    }
  }

  for teacher in Teacher.all {
    client = @teachers[Int(teacher)]
    theirs = model.lessons.filter(it => it.teacher == teacher)
    coming = theirs.filter(it => it.day >= model.today).sorted_by(it => it.day)
    verdicts = client.send(Server.lessons.coming()).lessons.map(lesson => {
      (lesson.plan.date, obstacles(lesson.passages[0].voices, lesson.plan.date).is_empty())
    })

    expect verdicts
      == coming.map(it => (it.day, model.heard_in(it.story).all(part => part.says_yes(it.day))))
    expect client.send(Server.lessons.past()).size == theirs.size - coming.size
  }
}

// Returns whether the step was accepted. A 500 isn't a refusal, and fails the test.
fn Office.accepts(edit self, step: Step) -> Bool {
  @apply(step) catch e {
    expect e.kind is :invalid | :not_found or e.code == "changed_elsewhere"
    return false
  }

  true
}

fn compare(steps: [Step]) {
  play(() => {
    var office = Office(), model = Model { today: date("2027-03-01") }
    for step in steps {
      expect office.accepts(step) == model.apply(step)
      office.expect_to_match(model)
    }
  })
}

test "the server agrees with a plain model of the rules" (steps: Steps) with scenarios {
  set_time_limit(5m)
  compare(steps)
}

// Generated steps seldom get as far as a usable lesson, so these start from some.
test "it still agrees once everyone has said yes and lessons are planned" (steps: Steps)
    with scenarios {
  set_time_limit(5m)
  grants = Speaker.all.flat_map(
    speaker => Story.all.map(story => Step.grant(speaker, story, :fresh, :april_1, :both))
  )
  compare(grants + [Step.plan(:march_2, :fire), :plan(:april_1, :corn)] + steps)
}

// Nor do they often try one answer on top of another, so this tries every pair.
test "it agrees on what's allowed after any two things that are done about one speaker"
    with scenarios {
  set_time_limit(5m)
  [first, second] = List.filled_by(
    2,
    _ => each(
      Step.grant(:wil, :fire, :fresh, :april_1, :both),
      :say_not_me(:wil, :fire, :fresh),
      :withdraw(:wil, :fire),
      :withdraw_all(:wil),
      :withdraw_for(:wil, :fire),
      :close_and_reopen(:wil),
    ),
  ) else never

  compare([
    first,
    :open_screen(:wil, :fire),
    second,
    :plan(:april_1, :fire),
    :grant(:wil, :fire, :left_open, :april_1, :both),
    :toggle_wil(:fire),
  ])
}

test "it agrees on an answer for several, whatever has happened to one of them since its screen"
    with scenarios {
  set_time_limit(5m)
  grants = Story.all.map(story => Step.grant(:wil, story, :fresh, :march_2, :both))
  screens = Story.all.map(story => Step.open_screen(:wil, story))
  meanwhile = each(
    Step.grant(:wil, :fire, :fresh, :april_1, :april),
    :say_not_me(:wil, :fire, :fresh),
    :say_no_to_several(:wil, :only(:fire)),
    :say_no_to_several(:ada, :both),
    :withdraw_all(:wil),
    :withdraw_for(:wil, :fire),
    :close_and_reopen(:wil),
    :toggle_wil(:fire),
  )
  (has_granted, screen) = (each(false, true), each(Screen.left_open, :fresh))
  compare(
    (if has_granted { grants } else { [] }) + screens + [
      meanwhile,
      :renew_several(:wil, :both, screen, :march_31),
      :grant_several(:wil, :both, screen, :march_31, :march),
      :renew_several(:wil, :only(:corn), screen, :april_1),
      :say_no_to_several(:wil, :both),
    ]
  )
}

test "it agrees on a handover, whatever has happened since the lessons were planned"
    with scenarios {
  set_time_limit(5m)
  meanwhile = each(
    Step.grant(:wil, :fire, :fresh, :march_2, :both),
    :grant(:wil, :fire, :fresh, :april_1, :march),
    :say_not_me(:wil, :fire, :fresh),
    :withdraw_all(:ada),
    :hand_over(:tom),
    :next_day,
  )
  compare([
    :plan(:march_1, :corn),
    :plan(:april_1, :fire),
    meanwhile,
    :hand_over(:tom),
    :crash,
    :next_day,
    :hand_over(:una),
  ])
}
