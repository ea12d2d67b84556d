import site
import widgets/dialog
import widgets/tabs
import widgets/toasts
import widgets/tooltips
import ./desk
import ./rules/meeting
import ./rules/tap
import ./rules/trail
import ./sample
import ./screens
import ./views/announcement { Announcement }
import ./views/building { Building }
import ./views/door { Door }
import ./views/hands { Hands }
import ./views/minutes { Minutes }
import ./views/motion { NextMotion }
import ./views/planning { Planning }
import ./views/quorum { Quorum }
import ./views/running_count { RunningCount }
import ./views/top_bar { TopBar }
import ./views/undoing
import ./views/welcome { SampleBanner, Welcome }

// The built site works from any folder of a host.
const config = site.Config { base: "./" }

// Whatever handlers are added, Undo withdraws a result only after the manager has said yes.
claim before trail.Trail.undo(_, _, may_reopen) { not may_reopen or dialog.confirm returned true }

// A meeting is replaced only after a yes, unless that same tap found the desk clear.
claim before desk.replace_with(_) {
  dialog.confirm returned true or desk.is_still_clear returned true
}

// What's saved changes only by a step, by Undo or Redo, or by such a replacement.
claim never uses Storage.set except [
  desk.perform_as_seen,
  desk.undo_change,
  desk.redo_change,
  desk.replace_with,
]

// Each of the manager's steps is first compared with what she was looking at.
claim never uses meeting.Meeting.apply except [tap.Tap.apply_to, sample.meeting_at]

view Page() {
  <div id="top" on.keydown={undoing.press(event)}>
    if desk.is_clear {
      <Welcome/>
    } else {
      <TopBar/>
      <SampleBanner/>
      <main><tabs.Panel id="screens"><CurrentScreen/></tabs.Panel></main>
      <Announcement/>
    }
    <dialog.ConfirmDialog/>
    <toasts.ToastList/>
    <tooltips.Tooltips/>
  </div>
}

view CurrentScreen() {
  match screens.showing {
    :door | :vote if desk.current.register.apartments.is_empty() => <NoApartments/>
    :door => <div class="with-scene"><Quorum/><Door/></div>
    :vote => <div class="with-scene"><Voting/></div>
    :minutes => <Minutes/>
    :agenda => <Planning/>
    :building => <Building/>
  }
}

view Voting() {
  if desk.current.open_vote is some(vote) {
    <RunningCount vote={vote}/>
    // The key drops any question about this vote if another tab starts it again.
    <Hands key={vote.opened_at.ms()} vote={vote}/>
  } else {
    <Quorum/>
    <NextMotion/>
  }
}

view NoApartments() {
  <div class="empty">
    <p>"The desk needs the building's apartments before anyone can check in."</p>
    <button class="primary" on.click={screens.show(:building)}>"List the apartments"</button>
  </div>
}
