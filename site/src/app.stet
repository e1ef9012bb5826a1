import ./art/scenery { Landscape }
import ./clearing { Clearing }
import ./rules/game { Game }

view Page() {
  <div class="page light">
    <Landscape/>
    <header><h1>"Monkeys Judging Monkeys"</h1></header>
    <main><Clearing game={Game(15)}/></main>
  </div>
}
