// The register of passages.
import ../../src/passages
import ./layout { Shell }

view PassagesScreen() at "/passages" in Shell {
  live all = await Server.passages.list()

  <main class="flow">
    <h1>"Passages"</h1>
    <ul class="list">
      for passage in @all.passages { <li>{passage.details.title}</li> }
    </ul>
  </main>
}
