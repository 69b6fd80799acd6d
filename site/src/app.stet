import widgets/tooltips
import ./arrival { Arrival }
import ./group
import ./ranking { Ranking }
import ./source
import ./source_bar { SourceBar }
import ./strips { Strips }
import ./summary { Summary }
import ./timeline { SeatBySeat, Timeline }
import ./toolbar { Toolbar }

view Page() {
  <div class="dark">
    <Toolbar/>
    <main>
      if source.is_loading {
        <p class="muted" role="status">"Counting the seats…"</p>
      } else {
        <SourceBar/>
        <Summary/>
        if group.survey.judged() is not none {
          <Strips/>
          <div class="close-up">
            <Timeline/>
            <div class="beside">
              <Arrival/>
            </div>
            <SeatBySeat/>
          </div>
          <Ranking/>
        }
      }
    </main>
    <tooltips.Tooltips/>
  </div>
}
