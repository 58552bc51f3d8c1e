// A line's timeline. Checks are in the upper lane and pallets in the lower, on one clock. Each
// failure's period is a band that slants from one to the other by the travel time. A stop goes
// through both lanes.
import locale
import /share/pallet_label
import /share/period { Period }
import /share/status { Status }
import ../../src/readings { Reading }
import ../../src/stop_list { ShownStop }
import ../../src/timeline { Band, Block, Timeline, Window }
import ./scale { highest_y, lowest_y }
import ./times

// `marked` is the label of a pallet to pick out.
pub view TimelineChart(timeline: Timeline, label: Str, marked: Str = "") {
  live window = timeline.window
  live now_x = scale.x(@window, timeline.now)

  <div class="timeline" role="group" aria-label={label}>
    <div class="lane-names" aria-hidden="true">
      <div>"Checks"<small>{timeline.limits.describe()}</small></div>
      <div>"Packing"</div>
    </div>
    <div class="plot">
      <Axis window={@window}/>
      if @now_x < 100.0 {
        <div class="future" style.left="{max(0.0, @now_x)}%"><span>"Now"</span></div>
      }
      for stop in timeline.stops {
        <StopBar window={@window} stop={stop} now={timeline.now}/>
      }
      <ChecksLane timeline={timeline}/>
      <svg class="ribbons" viewBox="0 0 100 10" preserveAspectRatio="none" aria-hidden="true">
        for band in timeline.bands { <Ribbon window={@window} band={band}/> }
      </svg>
      <PackingLane timeline={timeline} marked={marked}/>
    </div>
  </div>
}

view Axis(window: Window) {
  live ticks = scale.ticks(window, at => locale.utc_offset(at) else 0s)

  // A narrow screen has room for every other label, counting from the first date.
  live first_date = @ticks.find_where(begins_a_day) else 1

  for i, tick in @ticks key tick.ms() {
    is_new_day = begins_a_day(tick)
    x = scale.x(window, tick)
    <div
      class="tick"
      class.new-day={is_new_day}
      class.minor={i % 2 != @first_date % 2}
      style.left="{x}%"
      aria-hidden="true"
    >
      // A label at the very edge would be cut off.
      if 3.0 < x < 97.0 {
        <span>
          {if is_new_day { times.day(tick) } else { times.clock(tick) }}
        </span>
      }
    </div>
  }
}

fn begins_a_day(at: Moment) -> Bool { locale.local_date(at) != locale.local_date(at - 1m) }

view StopBar(window: Window, stop: ShownStop, now: Moment) {
  live extent =
    scale.extent(window, Period { from: stop.began, until: stop.ended else now }).clipped()
  live remark = if stop.note.is_blank() { "" } else { ". {stop.note}" }
  live words = "Stopped {times.period(Period { from: stop.began, until: stop.ended })}{@remark}"

  <a
    class="stop"
    href="/stops?filter=line:{stop.line_id}"
    style.left="{@extent.left}%"
    style.width="{@extent.width()}%"
    aria-label={@words}
    data-tip={@words}
  ></a>
}

view ChecksLane(timeline: Timeline) {
  live standing = timeline.readings.filter(reading => reading.verdict is not :voided)
  live points = @standing.map(reading => {
    "{scale.x(timeline.window, reading.sampled_at)},{scale.y(reading.limits, reading.moisture)}"
  })

  <div class="checks-lane">
    <div
      class="within-limits"
      style.top="{highest_y}%"
      style.height="{lowest_y - highest_y}%"
    ></div>
    for band in timeline.bands {
      <Shade window={timeline.window} period={band.sampled} failure={band.failure} lane="Sampled"/>
    }
    <svg viewBox="0 0 100 100" preserveAspectRatio="none" aria-hidden="true">
      <polyline points={@points.join(" ")}/>
    </svg>
    for reading in @standing { <Dot timeline={timeline} reading={reading}/> }
  </div>
}

view Dot(timeline: Timeline, reading: Reading) {
  live x = scale.x(timeline.window, reading.sampled_at)
  live y = scale.y(reading.limits, reading.moisture)
  live remark = if reading.is_in_stop { ", sampled in a stop" } else { "" }
  live words = "Check {reading.number} {reading.verdict.name} at {reading.moisture}%, {times.day_and_clock(reading.sampled_at)}{@remark}"

  if reading.verdict is :failed {
    <a
      class="dot failed"
      href="/failures/{reading.number}"
      style.left="{@x}%"
      style.top="{@y}%"
      aria-label={@words}
      data-tip={@words}
    ></a>
  } else {
    <span
      class="dot"
      class.in-stop={reading.is_in_stop}
      role="img"
      style.left="{@x}%"
      style.top="{@y}%"
      aria-label={@words}
      data-tip={@words}
    ></span>
  }
}

view Shade(window: Window, period: Period, failure: Int, lane: Str) {
  live extent = scale.extent(window, period).clipped()

  if @extent.width() <= 0.0 { return }
  <a
    class="shade"
    href="/failures/{failure}"
    style.left="{@extent.left}%"
    style.width="{@extent.width()}%"
    aria-label="At risk from check {failure}. {lane} {times.period(period)}"
    data-tip="At risk. {lane} {times.period(period)}"
  ></a>
}

view Ribbon(window: Window, band: Band) {
  live top = scale.extent(window, band.sampled)
  live bottom = scale.extent(window, band.packed)

  <polygon points="{@top.left},0 {@top.right},0 {@bottom.right},10 {@bottom.left},10"/>
}

view PackingLane(timeline: Timeline, marked: Str) {
  live rows = scale.rows(timeline.blocks.map(block => (block.began, block.ended)))

  <div class="packing-lane" style.--rows={(@rows.max() else 0) + 1}>
    for band in timeline.bands {
      <Shade window={timeline.window} period={band.packed} failure={band.failure} lane="Packed"/>
    }
    for i, block in timeline.blocks key block.label {
      <PalletBlock
        window={timeline.window}
        block={block}
        row={@rows[i]}
        is_marked={block.label == marked}
      />
    }
  </div>
}

view PalletBlock(window: Window, block: Block, row: Int, is_marked: Bool) {
  live extent = scale.extent(window, Period { from: block.began, until: block.ended }).clipped()
  live remark = if block.is_held_outside { ", outside the period" } else { "" }
  live digits = pallet_label.trailing_digits(block.label)
  live words = "{block.label}, {block.status.label}{@remark}. {block.product}, {times.range(block.began, block.ended)}"

  <a
    class="block"
    href="/pallets/{block.label}"
    data-status={block.status.name}
    aria-current={if is_marked { "page" }}
    class.outside={block.is_held_outside}
    style.left="{@extent.left}%"
    style.width="{@extent.width()}%"
    style.--row={row}
    aria-label={@words}
    data-tip={@words}
  >
    <span>
      {if @digits.is_empty() { block.label } else { @digits }}
    </span>
  </a>
}

pub view Legend() {
  <ul class="legend">
    <li><i class="shade"></i>"Period at risk"</li>
    <li><i class="stop"></i>"Line stopped"</li>
    for status in Status.all {
      <li><i class="block" data-status={status.name}></i>{status.label}</li>
    }
    <li><i class="block outside" data-status="on_hold"></i>"Held, but now outside the period"</li>
  </ul>
}
