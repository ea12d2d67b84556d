import widgets/dialog
import widgets/tabs
import widgets/toasts
import widgets/tooltips
import ./desk
import ./sample
import ./screens
import ./views/announcement { Announcement }
import ./views/building { Building }
import ./views/door { Door }
import ./views/hands { Hands }
import ./views/minutes { Minutes }
import ./views/motion { NextMotion }
import ./views/quorum { Quorum }
import ./views/running_count { RunningCount }
import ./views/top_bar { TopBar }
import ./views/undoing

view Page() {
  <div id="top" on.keydown={undoing.press(event)}>
    if desk.current.building.is_empty() {
      <button on.click={desk.replace_with(sample.meeting_at(Clock.now()))}>
        "Try a sample meeting"
      </button>
    } else {
      <TopBar/>
      <main><tabs.Panel id="screens"><CurrentScreen/></tabs.Panel></main>
      <Announcement/>
    }
    <dialog.ConfirmDialog/>
    <toasts.ToastList/>
    <tooltips.Tooltips/>
  </div>
}

view CurrentScreen() {
  match screens.showing {
    :door => <div class="with-scene"><Quorum/><Door/></div>
    :vote => <div class="with-scene"><Voting/></div>
    :minutes => <Minutes/>
    :building => <Building/>
  }
}

view Voting() {
  if desk.current.open_vote is some(vote) {
    <RunningCount vote={vote}/>
    <Hands vote={vote}/>
  } else {
    <Quorum/>
    <NextMotion/>
  }
}
