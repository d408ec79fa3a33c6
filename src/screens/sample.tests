// A small program that several of the page's tests start from.
import server/scenarios { TestClient }
import ../../share/permission { winter }
import ../account { signed_in }
import ../passages { listed }
import ../people { invited }
import ../permissions { allow }

// Ada permits Corn through April 10, Beans for years, and Fire in the winter. Tom teaches.
pub type Program {
  pub ada: TestClient,
  pub tom: TestClient,
  pub corn: Text,
  pub beans: Text,
  pub fire: Text,
}

pub fn program() -> Program {
  (admin, (ada, ada_id), (tom, _)) = (signed_in("admin"), invited("Ada"), invited("Tom", :teacher))
  [corn, beans, fire] = ["Corn", "Beans", "Fire"].map(it => listed(admin, it, [ada_id])) else never
  allow(ada, corn, "2027-04-10")
  allow(ada, beans, "2030-12-31")
  allow(ada, fire, "2030-12-31", winter)
  Program { ada, tom, corn, beans, fire }
}

// Ada and Wil are heard in one passage. She permits it for years, and he hasn't answered.
pub type Duet {
  pub admin: TestClient,
  pub ada: TestClient,
  pub wil: TestClient,
  pub tom: TestClient,
  pub ada_id: Text,
  pub wil_id: Text,
  pub fire: Text,
}

pub fn duet() -> Duet {
  (admin, (tom, _)) = (signed_in("admin"), invited("Tom", :teacher))
  ((ada, ada_id), (wil, wil_id)) = (invited("Ada"), invited("Wil"))
  fire = listed(admin, "The First Fire", [ada_id, wil_id])
  allow(ada, fire, "2030-12-31")
  Duet { admin, ada, wil, tom, ada_id, wil_id, fire }
}
