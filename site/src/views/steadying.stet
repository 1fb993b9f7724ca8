// Keeps a power button under the pointer. Its press changes the size of what's around it, so the
// page makes up the difference with slack, and by scrolling.
import browser
import page
import ../editing
import ../saving

// The summary is at least `summary_height` tall, the page is long enough to be `scrolled` that far,
// and the foot of the inspector is raised by `lift`. They're in pixels. On a phone the verdict
// floats over the foot of the window, unless it's in the way there.
pub data Slack {
  summary_height: F64 = 0.0,
  scrolled: F64 = 0.0,
  lift: F64 = 0.0,
  is_verdict_in_the_way: Bool = false,
}

pub var slack = Slack {}

task drop_slack_at_the_next_change {
  restart on saving.current

  loop {
    @slack = Slack {}
    await Window.wait_for(["resize"])
  }
}

task drop_lift_for_another_part {
  restart on editing.selected?.id

  @slack.lift = 0.0
}

// At the top, the verdict would hide the toolbar for good.
task lower_verdict_at_a_scroll {
  run while @slack.is_verdict_in_the_way

  loop {
    await Window.wait_for(["scroll"])
    if (window.scroll_y - @slack.scrolled).abs() > 1.0 { @slack.is_verdict_in_the_way = false }
  }
}

// How things stood when a button was pressed, which is before that enters a typed size.
data Spot { button: Element, top: F64, scrolled: F64, inspector_height: F64 }

var pressed: Spot? = none

pub fn note_press(press: PointerEvent) {
  button = browser.event_of(press.handle)?.target?.as<Element>() else return
  @pressed = Spot {
    button,
    top: button.get_bounding_client_rect().top,
    scrolled: window.scroll_y,
    inspector_height: height_of("#inspector") + @slack.lift,
  }
}

pub action keep_in_place() {
  restart if running

  spot = @pressed.take() else return
  @slack = Slack {}
  await next_draw()
  @slack = slack_for(spot)
  await next_draw()
  window.scroll_to(top: @slack.scrolled, behavior: :instant)
}

fn slack_for(spot: Spot) -> Slack {
  // The inspector doesn't scroll with the page, and may stand on the foot of the window.
  if spot.button.closest("#inspector") is not none {
    return Slack { scrolled: spot.scrolled, lift: spot.inspector_height - height_of("#inspector") }
  }

  box = spot.button.get_bounding_client_rect()
  scrolled = window.scroll_y + box.top - spot.top
  Slack {
    // The page can't scroll up past its top, so then the summary pushes the floor down.
    summary_height: if scrolled < 0.0 { height_of(".summary") - scrolled } else { 0.0 },
    scrolled: max(scrolled, 0.0),
    is_verdict_in_the_way: page.rect(".under-way") is some(it) and it.y < spot.top + box.height,
  }
}

fn height_of(selector: Str) -> F64 { page.rect(selector)?.height else 0.0 }
