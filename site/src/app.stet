import icons { Icon }
import widgets/tabs
import ./art/peach { Peach }
import ./art/scenery { Landscape }
import ./clearing { Clearing }
import ./heckler { Heckler }
import ./ledger { Ledger }
import ./play
import ./prompt { Prompt }
import ./rules/trials { Trial }

view Page() {
  <div class="page light">
    <Landscape/>
    <header>
      <h1>"Monkeys Judging Monkeys"</h1>
      <TrialTabs/>
      <div class="tools">
        <button class="ghost" on.click={play.start_over()}>
          <Icon name={icons.rotate_ccw}/>"Start over"
        </button>
      </div>
    </header>
    <main>
      <tabs.Panel id="trials" class="trial">
        <div class="court">
          <Clearing key={play.trial}/>
          <Prompt/>
        </div>
        <aside>
          <Heckler/>
          <Ledger/>
        </aside>
      </tabs.Panel>
    </main>
  </div>
}

view TrialTabs() {
  <tabs.Tabs
    id="trials"
    class="trials"
    aria-label="Trials"
    items={Trial.all}
    selected={play.trial}
    on.select={play.open(value)}
  >
    view label(trial) {
      <span class="size">"{trial.size}"<span class="sr-only">" monkeys"</span></span>
      <span class="peaches" aria-hidden="true">
        for peach in 0..3 { <Peach is_won={peach < play.basket.peaches(trial)}/> }
      </span>
    }
  </tabs.Tabs>
}
