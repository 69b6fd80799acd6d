import ./source
import ./source_bar { SourceBar }
import ./summary { Summary }
import ./toolbar { Toolbar }

view Page() {
  <div class="dark">
    <Toolbar/>
    <main>
      if source.is_loading {
        <p class="muted" role="status">"Counting the seats…"</p>
      } else {
        <SourceBar/>
        <Summary/>
      }
    </main>
  </div>
}
