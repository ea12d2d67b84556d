// The building's shares as one bar in several colors, with a goal to reach and a legend.

// What a color stands for, on a bar, a window or a tag. style.css has a class for each.
pub type Tone = owner | proxy | absent | in_favor | against | abstain | silent

pub data Part { key label: Text, shares: Int, tone: Tone }

pub view ShareBar(parts: [Part], goal: Int?, goal_label: Str) {
  whole = parts.sum(part => part.shares)

  <div class="bar">
    <div class="track">
      for part in parts {
        <div
          class="part tone-{part.tone.name}"
          style.width="{percent_of(part.shares, whole)}%"
        ></div>
      }
    </div>
    if goal is some(needed) {
      goal_at = percent_of(needed, whole)
      <p class="goal-label" style.left="{goal_at}%" style.translate="{-goal_at}%">
        "{goal_label}: {needed.with_commas()}"
      </p>
      <div class="goal" style.left="{goal_at}%"></div>
    }
  </div>
  <ul class="legend">
    for part in parts {
      <li class="tone-{part.tone.name}">"{part.label} "<b>{part.shares.with_commas()}</b></li>
    }
  </ul>
}

fn percent_of(part: Int, whole: Int) -> F64 {
  if whole == 0 { 0.0 } else { F64(part * 100) / F64(whole) }
}
