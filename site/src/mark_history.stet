// Who has added, edited or removed a species' mark.
import locale
import ../../src/marks { ShownEntry }
import ./species_parts { concern_title }

// The newest entry comes first.
pub view MarkHistory(entries: [ShownEntry], has_other_names: Bool) {
  <section>
    <h2>"History of its mark"</h2>
    if entries.is_empty() {
      <p class="empty">
        "No mark is on record for this {if has_other_names { "name" } else { "species" }}."
      </p>
    }
    <ul class="list records history">
      for i, entry in entries key entries.size - i {
        is_edit = entries.get(i + 1)?.change is some(:saved(_))
        <li>
          <div>
            match entry.change {
              :saved(caution) => {
                verb = if is_edit { "Edited" } else { "Marked" }
                <h3>"{verb} by {entry.by.name}: {concern_title(caution.concern)}"</h3>
                <p class="note">{caution.advice}</p>
              }
              :removed(concern, reason) => {
                <h3>"Removed by {entry.by.name}: {concern_title(concern)}"</h3>
                <p class="note">"Reason: {reason}"</p>
              }
            }
          </div>
          <span class="muted">{locale.date_time(entry.by.at)}</span>
        </li>
      }
    </ul>
  </section>
}
