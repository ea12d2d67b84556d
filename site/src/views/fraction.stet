import ../rules/threshold { Comparison, Threshold }

// A threshold as it's being typed, when it needn't make sense yet.
pub data Fraction { comparison: Comparison, numerator: u16?, denominator: u16? }

pub fn typed_from(saved: Threshold) -> Fraction {
  Fraction {
    comparison: saved.comparison,
    numerator: saved.numerator,
    denominator: saved.denominator,
  }
}

pub fn Fraction.to_threshold(self) -> Threshold? {
  threshold.of(@comparison, try @numerator, try @denominator)
}

pub view FractionFields(legend: Str, edit typed: Fraction) {
  <fieldset>
    <legend>{legend}</legend>
    <div class="fraction">
      <select aria-label="Comparison" value={edit @typed.comparison}>
        for choice in Comparison.all { <option value={choice.name}>{choice.words}</option> }
      </select>
      <input aria-label="Numerator" inputmode="numeric" value={edit @typed.numerator}/>
      "/"
      <input aria-label="Denominator" inputmode="numeric" value={edit @typed.denominator}/>
    </div>
    if @typed.to_threshold() is none {
      <small class="danger" role="alert">
        "Give a fraction that can be reached, in whole numbers."
      </small>
    } else {
      <small class="muted">"For a percentage such as 60%, write 60 / 100."</small>
    }
  </fieldset>
}
