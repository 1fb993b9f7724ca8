// Keeps a power button under the pointer. Its press changes the size of what's around it, so the
// page makes up the difference with slack, and by scrolling. pressing.stet says how things stood.
import browser
import page
import ./editing
import ./pressing { Press }
import ./saving

// The panels that are measured here. Each has its name in `data-measured`, though the verdict has
// it only during a drill.
pub type Measured = summary | inspector | verdict

// The summary is at least `summary_height` tall, the page is long enough to be `scrolled` that far,
// and the foot of the inspector is raised by `lift`. They're in pixels. On a phone the verdict
// floats over the foot of the window, unless it's in the way there.
pub data Slack {
  summary_height: F64 = 0.0,
  scrolled: F64 = 0.0,
  lift: F64 = 0.0,
  is_verdict_in_the_way: Bool = false,
}

pub var slack = Slack {}

task drop_slack_at_the_next_change {
  restart on saving.current

  loop {
    @slack = Slack {}
    await Window.wait_for(["resize"])
  }
}

task drop_lift_for_another_part {
  restart on editing.selected?.id

  @slack.lift = 0.0
}

// At the top, the verdict would hide the toolbar for good.
task lower_verdict_at_a_scroll {
  run while @slack.is_verdict_in_the_way

  loop {
    await Window.wait_for(["scroll"])
    if (window.scroll_y - @slack.scrolled).abs() > 1.0 { @slack.is_verdict_in_the_way = false }
  }
}

// A button calls this in its `on.pointerdown`, and `keep_in_place` in its `on.click`. A
// click by the keyboard has no press, and needs no steadying.
pub fn note_press() {
  pressing.note(:inspector_height(height_of(:inspector) + @slack.lift))
}

pub action keep_in_place() {
  restart if running

  press = pressing.clicked else return
  some(:inspector_height(inspector_height)) = press.note else return
  @slack = Slack {}
  await next_draw()
  @slack = slack_for(press, inspector_height)
  await next_draw()
  window.scroll_to(top: @slack.scrolled, behavior: :instant)
}

fn slack_for(press: Press, inspector_height: F64) -> Slack {
  // The inspector doesn't scroll with the page, and may stand on the foot of the window.
  if press.target.closest(selector_of(:inspector)) is not none {
    return Slack { scrolled: press.scrolled, lift: inspector_height - height_of(:inspector) }
  }

  box = press.target.get_bounding_client_rect()
  scrolled = window.scroll_y + box.top - press.top
  verdict = page.rect(selector_of(:verdict))
  Slack {
    // The page can't scroll up past its top, so then the summary pushes the floor down.
    summary_height: if scrolled < 0.0 { height_of(:summary) - scrolled } else { 0.0 },
    scrolled: max(scrolled, 0.0),
    is_verdict_in_the_way: verdict is some(it) and it.y < press.top + box.height,
  }
}

fn selector_of(panel: Measured) -> Text { "[data-measured={panel.name}]" }

fn height_of(panel: Measured) -> F64 { page.rect(selector_of(panel))?.height else 0.0 }
