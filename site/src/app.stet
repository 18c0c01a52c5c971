import ./views/manifest { Manifest }
import ./views/stage { Stage }
import ./views/timeline { Timeline }
import ./views/top_bar { TopBar }

view Page() {
  <div class="app">
    <TopBar/>
    <main>
      <Stage/>
      <Timeline/>
      <Manifest/>
    </main>
  </div>
}
