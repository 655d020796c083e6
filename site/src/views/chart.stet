// The chart of migrations that ends a puzzle.
import ../device
import ../layout/flow { Flow, Lane }
import ../names { introduce }
import ../phrases { place_title }
import ../rules/counts { Cause, Count }
import ../rules/mascots { Mascot }
import ../rules/meeting { Meeting }
import ../screen_reader { chart_words, thread_words }
import ./portrait { Portrait, shirt_of, team_of }

const heading_height = 40.0
const names_width = 100.0
const margin = 14.0

// If the columns would be any closer than this, the chart scrolls sideways instead.
const least_step = 62.0

// These two follow `.result` in result.css. The dialog stops growing at about this window's width.
// Beside the chart it takes 12 pixels of the window and 50 of padding and border, and 6 are spare.
const widest_window = 920
const dialog_surround = 68

// The width that the result's dialog leaves beside the lanes' names, in a window of this width.
fn room_for_threads(window_width: Int) -> F64 {
  F64(min(window_width, widest_window) - dialog_surround) - names_width - 2.0 * margin
}

// One unit of the drawing is one pixel, so that the names stay level with their lanes.
// `followed` is the position on the roll of a student whose thread should stand out.
pub view Chart(meeting: Meeting, followed: Int?) {
  live counts = meeting.counts()
  live flow = Flow(meeting.puzzle.corners(), @counts)
  live gaps = F64(max(1, @counts.size - 1))
  live step = max(least_step, room_for_threads(device.width) / @gaps)
  live width = @step * @gaps + 2.0 * margin
  live height = @flow.height + heading_height

  // If the chart is too wide for the screen, it opens at its end, where the win is.
  task show_the_win {
    await next_draw()
    Window.scroll("chart", @width.ceil().to_int() else panic("a chart's width is finite"), 0)
  }

  <div id="chart" class="chart" tabindex="0" role="group" aria-label="Chart of migrations">
    <div class="names" style.width="{names_width}px">
      for lane in @flow.lanes key lane.place { <LaneName lane={lane}/> }
    </div>
    <svg
      viewBox="{-margin} {-heading_height} {@width} {@height}"
      width={@width}
      height={@height}
      role="img"
      aria-label="Each student’s path from corner to corner. The list that follows has each count."
    >
      for i in 1..@counts.size {
        <Heading
          cause={@counts[i].cause}
          left={F64(i - 1) * @step}
          width={@step}
          height={@flow.height}
        />
      }
      <Threads meeting={meeting} flow={@flow} step={@step} followed={followed}/>
      for lane in @flow.lanes key lane.place {
        <g class="lane team-{team_of(lane.place)}" transform="translate(0 {lane.middle})">
          <Stops lane={lane} counts={@counts} step={@step} thread_width={@flow.thread_width}/>
        </g>
      }
    </svg>
  </div>
  <ChartInWords ballot={meeting.puzzle.corners()} counts={@counts} followed={followed}/>
}

// This is for a screen reader, which can't reach the minutes while the result is open.
view ChartInWords(ballot: [Mascot], counts: [Count], followed: Int?) {
  <ol class="sr-only">
    for i, words in chart_words(ballot, counts) key i { <li>{words}</li> }
  </ol>
  <p class="sr-only" role="status">
    if followed is some(student) { {thread_words(counts, student)} }
  </p>
}

view LaneName(lane: Lane) {
  <p style.top="{heading_height + lane.middle}px">
    {place_title(lane.place)}
    if lane.place is :corner(mascot) { <Portrait mascot={mascot} class="portrait"/> }
  </p>
}

table heading_words(cause: Cause) -> (Text, Text) {
  :opening                      => ("Opening", "count")
  :ruled(:close(mascot))        => ("Close", mascot.title)
  :ruled(:reopen(mascot))       => ("Reopen", mascot.title)
  :ruled(:set_minimum(minimum)) => ("Minimum", "of {minimum}")
  :ruled(:merge(pair))          => ("Merge", pair.guest.title)
  :ruled(:split(guest))         => ("Split", guest.title)
  :dissolved(mascot)            => (mascot.title, "dissolve")
}

// Says what happened between two counts. The chair's own rulings stand out from what they set off.
view Heading(cause: Cause, left: F64, width: F64, height: F64) {
  live words = heading_words(cause)

  <g
    class="heading"
    class.ruling={cause is :ruled(_)}
    transform="translate({left + width / 2.0} {-heading_height})"
  >
    <rect
      class="band"
      x={2.0 - width / 2.0}
      width={width - 4.0}
      height={height + heading_height}
      rx="8"
    />
    <rect class="tab" x={2.0 - width / 2.0} width={width - 4.0} height="38" rx="8"/>
    <text y="16">{@words.0}</text>
    <text y="31">{@words.1}</text>
  </g>
}

view Threads(meeting: Meeting, flow: Flow, step: F64, followed: Int?) {
  <g class="threads" stroke-width={flow.thread_width * 0.85}>
    for i, student in meeting.gym().roll.students key i {
      <path
        class="team-{shirt_of(student)}"
        class.followed={followed == i}
        d={flow.thread(i, step)}
        data-tip={introduce(i, student)}
      />
    }
  </g>
}

// A bar for the lane's crowd at each count, with its head count above it. While its mascot is a
// guest, the lane has the host's picture instead.
view Stops(lane: Lane, counts: [Count], step: F64, thread_width: F64) {
  for i, count in counts key i {
    heads = count.gym.heads(lane.place)
    height = F64(heads) * thread_width
    if lane.place is :corner(mascot) and count.gym.host_of(mascot) is some(host) {
      <g class="away" transform="translate({F64(i) * step})">
        <text y="-11">"with"</text>
        <image href="/mascots/{host.name}.svg" x="-9" y="-9" width="18" height="18"/>
      </g>
    } else if heads > 0 {
      <rect
        class="stop"
        x={F64(i) * step - 3.0}
        y={-height / 2.0 - 1.0}
        width="6"
        height={height + 2.0}
        rx="2"
      />
      <text class="heads" x={F64(i) * step} y={-height / 2.0 - 5.0}>"{heads}"</text>
    }
  }
}
