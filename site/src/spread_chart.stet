// How many fields there are at each average of the standards, which helps an adviser to place the
// line between hard and kind.
import ../../share/trial { HardLine }
import ./field_rows { FieldRow }

pub view SpreadChart(rows: List<FieldRow>, hard_below: HardLine) {
  live counted = rows.filter(row => row.status is :hard | :kind)
  live averages = List.filled_by(17, half => 1.0 + F64(half) / 2.0)
  live counts = @averages.map(average => @counted.count(row => row.standards == average))
  live tallest = max(@counts.max() else 0, 1)

  <figure>
    <ol>
      for i, average in @averages key i {
        count = @counts[i]
        <li
          class={if average < F64(hard_below) { "hard" } else { "kind" }}
          data-average={average.to_fixed(1)}
        >
          <div class="column">
            if count > 0 {
              <b>"{count}"</b> <div class="fill" style.height="{75 * count / @tallest}%"></div>
            }
          </div>
          <small class.sr-only={i % 2 == 1}>{average.to_fixed(i % 2)}</small>
        </li>
      }
    </ol>
    <figcaption class="muted">
      "The fields that count, by what their standards averaged. Those below {hard_below} are hard."
    </figcaption>
  </figure>
}
