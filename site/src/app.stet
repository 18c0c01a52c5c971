import ./state/commands
import ./state/planner
import ./views/arrivals { Arrivals }
import ./views/inspector { Inspector }
import ./views/manifest { Manifest }
import ./views/messages { Messages }
import ./views/stage { Stage }
import ./views/timeline { Timeline }
import ./views/top_bar { TopBar }
import ./views/warning_list { WarningList }

view Page() {
  <div class="app" on.keydown={commands.press(event)}>
    <TopBar/>
    if planner.is_unreadable {
      <p class="alert warning" role="alert">
        "The saved plan couldn't be read, so this is the example."
      </p>
    }
    <main>
      <Stage/>
      <Timeline/>
      <Inspector/>
      <div class="findings"><WarningList/><Arrivals/></div>
      <Manifest/>
    </main>
    <Messages/>
  </div>
}
