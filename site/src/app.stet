import icons { Icon }
import widgets/tooltips
import ./floor/controls
import ./floor/floor { Floor }
import ./job
import ./rules/mailing { Mailing }
import ./rules/wording { dollars }

view Page() {
  <div class="app" on.keydown={controls.press_key(event)}>
    <header class="masthead">
      <Icon name={icons.mails}/>
      <hgroup>
        <h1>"Presorting a Mailing"</h1>
        <p>"The more local the tray, the cheaper the postage."</p>
      </hgroup>
      if job.sorted is some(mailing) { <Totals mailing={mailing}/> }
    </header>
    <main>
      if job.sorted is some(mailing) { <Floor mailing={mailing}/> }
    </main>
    <tooltips.Tooltips/>
  </div>
}

view Totals(mailing: Mailing) {
  <dl class="totals">
    <div><dt>"Pieces"</dt><dd>{mailing.list.pieces.size.with_commas()}</dd></div>
    <div><dt>"Trays"</dt><dd>{mailing.plan.trays.size.with_commas()}</dd></div>
    <div><dt>"Postage"</dt><dd>{dollars(mailing.plan.postage)}</dd></div>
    <div><dt>"Presort saves"</dt><dd>{dollars(mailing.saving())}</dd></div>
  </dl>
}
