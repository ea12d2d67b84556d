import icons { Icon }
import widgets/toasts
import widgets/tooltips
import ./desk
import ./sample
import ./views/door { Door }
import ./views/quorum { Quorum }

view Page() {
  if desk.current.building.is_empty() {
    <button on.click={desk.replace_with(sample.meeting_at(Clock.now()))}>
      "Try a sample meeting"
    </button>
  } else {
    <Desk/>
  }
  <toasts.ToastList/>
  <tooltips.Tooltips/>
}

view Desk() {
  <header class="top-bar">
    <h1><Icon name={icons.building_2}/><span>{desk.current.building}</span></h1>
  </header>
  <main class="with-scene">
    <aside class="scene dark" aria-label="Attendance"><Quorum/></aside>
    <Door/>
  </main>
}
