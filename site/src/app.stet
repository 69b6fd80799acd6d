import ./summary { Summary }
import ./toolbar { Toolbar }

view Page() {
  <div class="dark">
    <Toolbar/>
    <main>
      <Summary/>
    </main>
  </div>
}
