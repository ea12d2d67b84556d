// Whether enough of the building is in the room.
import icons { Icon }
import ../desk
import ../wording
import ../rules/people
import ./facade { Facade }
import ./share_bar { Part, ShareBar }

pub view Quorum() {
  found = desk.attendance
  represented = found.represented()
  parts = [
    Part { label: "In person", shares: found.in_person, tone: :owner },
    Part { label: "By proxy", shares: found.by_proxy, tone: :proxy },
    Part { label: "Not represented", shares: found.building - represented, tone: :absent },
  ]

  <aside class="scene dark" aria-label="Attendance">
    <Facade lights={facade.lit_by_attendance(people.roll_now(desk.current))}/>
    <section class="gauge">
      <p class="verdict" class.is-met={found.is_quorate()} role="status">
        if found.is_quorate() {
          <Icon name={icons.circle_check}/>
          "Quorum reached"
        } else {
          <Icon name={icons.hourglass}/>
          "No quorum: {wording.shares(found.needed - represented)} short"
        }
      </p>
      <p class="figure">
        <strong>{represented.with_commas()}</strong>
        " of {wording.shares(found.building)}, {wording.percent(represented, found.building)}"
      </p>
      <ShareBar parts={parts} goal={found.needed} goal_label="Quorum"/>
    </section>
  </aside>
}
