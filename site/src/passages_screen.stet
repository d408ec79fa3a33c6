// The register of passages.
import ../../src/passages
import ./layout { Layout }

view PassagesScreen() at "/" in Layout {
  live all = await Server.passages.list()

  <h1>"Passages"</h1>
  <button on.click={Server.sign_out("/")}>"Sign out"</button>
  <ul class="list">
    for passage in @all { <li>{passage.details.title}</li> }
  </ul>
}
