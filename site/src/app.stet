import widgets/tabs
import ./art/scenery { Landscape }
import ./clearing { Clearing }
import ./play
import ./rules/trials { Trial }

view Page() {
  <div class="page light">
    <Landscape/>
    <header>
      <h1>"Monkeys Judging Monkeys"</h1>
      <TrialTabs/>
    </header>
    <main>
      <tabs.Panel id="trials" class="trial">
        <Clearing key={play.trial} game={play.game}/>
      </tabs.Panel>
    </main>
  </div>
}

view TrialTabs() {
  <tabs.Tabs
    id="trials"
    class="trials"
    aria-label="Trials"
    items={Trial.all}
    selected={play.trial}
    on.select={play.open(value)}
  >
    view label(trial) {
      <span class="size">"{trial.size}"<span class="sr-only">" monkeys"</span></span>
    }
  </tabs.Tabs>
}
