import ./views/manifest { Manifest }
import ./views/top_bar { TopBar }

view Page() {
  <div class="app">
    <TopBar/>
    <main>
      <Manifest/>
    </main>
  </div>
}
