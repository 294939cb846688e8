// Every correction that editors have made, for everyone to read.
import locale
import ../../src/corrections { CorrectionLine, Mention }
import ./wording

pub view CorrectionList(lines: [CorrectionLine]) {
  if lines.is_empty() { return }
  <section id="corrections">
    <h2>"Corrections"</h2>
    <ul class="list">
      for line in lines { <Line line={line}/> }
    </ul>
  </section>
}

view Line(line: CorrectionLine) {
  <li>
    <div>
      <p class="change">
        match line.date {
          some(date) => {
            "Was {wording.day(date)}, " <Contents piece={line.had}/> ". Now "
          }
          none => "The day wasn't on the calendar before. Now "
        }
        match line.outcome {
          :went_out(day, _) | :went_empty(day) => {
            "{wording.day(day)}, " <Contents piece={line.has}/> "."
          }
          :still_to_go(day) => "still to go out, on {wording.day(day)}."
          :called_off => "called off."
        }
      </p>
      <p class="reason">"“{line.reason}”"</p>
      <small class="muted">"{line.who} · {locale.date_time(line.at)}"</small>
    </div>
  </li>
}

view Contents(piece: Mention?) {
  match piece {
    none => "empty"
    some(Mention { id, title: some(title) }) => { "with " <a href="/pieces/{id}">{title}</a> }
    some(_) => "with a deleted piece"
  }
}
