// A bar is always beside its figures in words, so screen readers skip it.

pub view Bar(children: view()) { <div class="bar" aria-hidden="true">children()</div> }

// Fills `count` parts in `total` of the bar. Its class gives its color.
pub view Segment(count: Int, total: Int, ...span) {
  if count > 0 {
    <span style.width="{100.0 * F64(count) / F64(total)}%" ...></span>
  }
}
