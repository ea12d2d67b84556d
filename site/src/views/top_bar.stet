import icons { Icon }
import widgets/tabs { Tabs }
import ../desk
import ../screens { Screen }
import ./undoing { UndoButtons }

pub view TopBar() {
  <header class="top-bar">
    <h1><Icon name={icons.building_2}/><span>{desk.current.building}</span></h1>
    <Tabs
      id="screens"
      aria-label="Screens"
      items={Screen.all}
      selected={screens.showing}
      on.select={screens.show(value)}
    >
      view label(screen) {
        {screen.label}
        if screen is :vote and desk.current.open_vote is not none {
          <span class="badge success" aria-hidden="true">"open"</span>
        }
      }
    </Tabs>
    <UndoButtons/>
  </header>
  if desk.is_unsaved {
    <p class="alert danger unsaved" role="alert">
      "This browser isn't saving the meeting. Keep the page open, and save a copy from Building."
    </p>
  }
}
