// The building at night. Each apartment is a window, as wide as its share of its floor.
import ../floors
import ../rules/register { Name }
import ../rules/vote { Seat }
import ../wording
import ./share_bar { Tone }

// Whoever the pointer is on. The windows that her hand carries are outlined.
var pointed_at: Name? = none

pub fn point_at(name: Name?) { @pointed_at = name }

pub data Light { seat: Seat, tone: Tone, follows_hand: Bool = true }

pub fn lit_by_attendance(roll: [Seat]) -> List<Light> {
  roll.map(seat => Light { seat, tone: attendance_tone(seat) })
}

fn attendance_tone(seat: Seat) -> Tone {
  voter = seat.voter else return :absent
  if voter.capacity is :owner { :owner } else { :proxy }
}

pub view Facade(lights: [Light]) {
  live stories = floors.arrange(lights.map(light => light.seat.apartment.label))
    .map(floor => floor.map(position => lights[position]))
  live is_crowded = @stories.size > 10 or @stories.any(story => story.size > 7)

  <div
    class="sky"
    role="img"
    aria-label="The building, with a lit window for each apartment that's represented"
  >
    <div class="roof"></div>
    <div class="walls" class.is-crowded={@is_crowded}>
      for number, story in @stories key number {
        <div class="story">
          for light in story key light.seat.apartment.label { <Pane light={light}/> }
        </div>
      }
    </div>
    <div class="entrance"></div>
  </div>
}

view Pane(light: Light) {
  apartment = light.seat.apartment

  <div
    class="window tone-{light.tone.name}"
    class.is-carried={
      @pointed_at is some(name) and light.follows_hand and light.seat.is_voted_by(name)
    }
    style.flex-grow="{apartment.share}"
    data-tip={describe(light.seat)}
  >
    <span>{apartment.label}</span>
  </div>
}

fn describe(seat: Seat) -> Text {
  about = "{seat.apartment.label}: {seat.apartment.owner}, {wording.shares(seat.apartment.share)}"
  voter = seat.voter else return "{about}, not represented"
  if voter.capacity is :owner { about } else { "{about}, represented by {voter.name}" }
}
