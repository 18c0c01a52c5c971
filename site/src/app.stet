import ./views/manifest { Manifest }
import ./views/stage { Stage }
import ./views/top_bar { TopBar }

view Page() {
  <div class="app">
    <TopBar/>
    <main>
      <Stage/>
      <Manifest/>
    </main>
  </div>
}
