// The small programs that scenes start from, both the server's and the page's. A scene starts on
// March 1, 2027, at 3 in the morning in Oklahoma.
import calls { ExportCall, Seen }
import server/scenarios { TestClient, wait }
import ../../share/permission { Terms, terms, winter }
import ../account { signed_in }
import ../handover { Handover }
import ../lessons { Plan, plan_for, planned }
import ../passages { listed }
import ../people { invited }
import ../permissions { allow, question_for }

// Returns Ada, and a passage that only she is heard in.
pub fn ada_and_her_story() -> (TestClient, Text) {
  (ada, ada_id) = invited("Ada")
  (ada, listed(signed_in("admin"), "First Fire", [ada_id]))
}

// Ada permits Corn through 2027, and hasn't answered for Cane. Wil is heard in nothing yet, and Tom
// has planned no lessons.
pub type Outset {
  pub admin: TestClient,
  pub ada: TestClient,
  pub wil: TestClient,
  pub tom: TestClient,
  pub ada_id: Text,
  pub wil_id: Text,
  pub corn: Text,
  pub cane: Text,
}

pub fn outset() -> Outset {
  (admin, (tom, _)) = (signed_in("admin"), invited("Tom", :teacher))
  ((ada, ada_id), (wil, wil_id)) = (invited("Ada"), invited("Wil"))
  (corn, cane) = (listed(admin, "Corn", [ada_id]), listed(admin, "Cane", [ada_id]))
  allow(ada, corn, "2027-12-31")
  Outset { admin, ada, wil, tom, ada_id, wil_id, corn, cane }
}

// Ada permits Corn through 2027, and hasn't answered for Cane. Tom teaches Planting and Baskets,
// and Una teaches Greetings.
pub type Term {
  pub admin: TestClient,
  pub ada: TestClient,
  pub tom: TestClient,
  pub una: TestClient,
  pub ada_id: Text,
  pub tom_id: Text,
  pub una_id: Text,
  pub corn: Text,
  pub cane: Text,
  pub planting: Text,
  pub baskets: Text,
}

pub fn term() -> Term {
  (admin, (ada, ada_id)) = (signed_in("admin"), invited("Ada"))
  ((tom, tom_id), (una, una_id)) = (invited("Tom", :teacher), invited("Una", :teacher))
  (corn, cane) = (listed(admin, "Corn", [ada_id]), listed(admin, "Cane", [ada_id]))
  allow(ada, corn, "2027-12-31")

  // These are planned out of order, so that a list by date differs from one by id.
  baskets = planned(tom, "2027-03-20", [cane], "Baskets")
  planting = tom.send(Server.lessons.add(planting_plan(corn)))
  _ = planned(una, "2027-03-10", [], "Greetings")
  Term { admin, ada, tom, una, ada_id, tom_id, una_id, corn, cane, planting, baskets }
}

pub fn planting_plan(corn: Str) -> Plan {
  Plan { ..plan_for("2027-03-08", [corn], "Planting"), notes: "Bring seed" }
}

// The call that hands both of Tom's lessons to someone.
pub fn Term.handing_to(self, to_id: Str) -> ExportCall<Handover> {
  Server.handover.confirm(@tom_id, to_id, [@planting, @baskets])
}

// Ada permits Corn through April 10, Beans for years, and Fire in the winter. Tom teaches.
pub type Program {
  pub ada: TestClient,
  pub tom: TestClient,
  pub corn: Text,
  pub beans: Text,
  pub fire: Text,
}

pub fn program() -> Program {
  (admin, (ada, ada_id), (tom, _)) = (signed_in("admin"), invited("Ada"), invited("Tom", :teacher))
  [corn, beans, fire] = ["Corn", "Beans", "Fire"].map(it => listed(admin, it, [ada_id])) else never
  allow(ada, corn, "2027-04-10")
  allow(ada, beans, "2030-12-31")
  allow(ada, fire, "2030-12-31", winter)
  Program { ada, tom, corn, beans, fire }
}

// Ada and Wil are heard in one passage. She permits it for years, and he hasn't answered.
pub type Duet {
  pub admin: TestClient,
  pub ada: TestClient,
  pub wil: TestClient,
  pub tom: TestClient,
  pub ada_id: Text,
  pub wil_id: Text,
  pub fire: Text,
}

pub fn duet() -> Duet {
  (admin, (tom, _)) = (signed_in("admin"), invited("Tom", :teacher))
  ((ada, ada_id), (wil, wil_id)) = (invited("Ada"), invited("Wil"))
  fire = listed(admin, "The First Fire", [ada_id, wil_id])
  allow(ada, fire, "2030-12-31")
  Duet { admin, ada, wil, tom, ada_id, wil_id, fire }
}

// Ada has given every kind of answer, and it's now April 1, 2027. `ids` goes by title.
pub type Elder {
  pub admin: TestClient,
  pub ada: TestClient,
  pub wil: TestClient,
  pub tom: TestClient,
  pub ada_id: Text,
  pub wil_id: Text,
  pub ids: Map<Text, Text>,
}

pub fn Elder.id(self, title: Str) -> Text { @ids.get(title) else panic("no such passage") }

pub fn corn_terms(until: Str) -> Terms { Terms { ..terms(until), note: "Play it whole" } }

pub fn elder() -> Elder {
  (admin, (tom, _)) = (signed_in("admin"), invited("Tom", :teacher))
  ((ada, ada_id), (wil, wil_id)) = (invited("Ada"), invited("Wil"))
  var ids = Map<Text, Text>()
  for title in ["Hymn", "Beans", "Owl", "Fire", "Ramps", "Cane", "Rabbit", "Corn"] {
    ids[title] = listed(admin, title, if title == "Fire" { [ada_id, wil_id] } else { [ada_id] })
  }

  it = Elder { admin, ada, wil, tom, ada_id, wil_id, ids }
  allow(it.ada, it.id("Ramps"), "2027-03-31", [3])
  corn = Seen.of(question_for(it.ada, it.id("Corn")))
  it.ada.send(Server.permissions.grant(corn, corn_terms("2027-04-10")))
  allow(it.ada, it.id("Fire"), "2027-12-15", winter)
  allow(it.wil, it.id("Fire"), "2027-12-31")
  allow(it.ada, it.id("Beans"), "2030-12-31")
  it.ada.send(Server.permissions.withdraw(it.id("Rabbit")))
  it.ada.send(Server.permissions.say_not_me(Seen.of(question_for(it.ada, it.id("Owl")))))

  // That's longer than a session lasts.
  wait(24h * 31)
  Elder {
    ..it,
    admin: signed_in("admin"),
    ada: signed_in("Ada"),
    wil: signed_in("Wil"),
    tom: signed_in("Tom"),
  }
}
