// The methods that don't suit someone, and why.
import ../../src/assessment { Obstacle, RuledOut }

pub view RuledOutList(methods: List<RuledOut>) {
  <ul class="list ruled-out">
    for method in methods {
      <li>
        <div>
          <strong>{method.name}</strong>
          for i, obstacle in method.obstacles key i {
            <p>"{obstacle.step_text}. " <span class="muted">{reason(obstacle)}</span></p>
          }
        </div>
      </li>
    }
  </ul>
}

fn reason(obstacle: Obstacle) -> Text {
  if obstacle.got_stuck { return "Tried, and got stuck here." }
  if obstacle.lacking.is_empty() { return "Not answered yet: {obstacle.unasked.join("; ")}." }
  "Not ticked: {obstacle.lacking.join("; ")}."
}
