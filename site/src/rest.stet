// A break between two trials. It's only advice, so the server knows nothing of it.
import icons { Icon }

pub view Rest(ends: Moment, next: Str, on.over) {
  var now = Clock.now()
  live seconds = max(0, (ends - @now).ms().ceil_div(1_000))

  // This reads the clock at each tick, since a phone that's asleep skips some.
  task count_down {
    while @now < ends {
      await sleep(1s)
      @now = Clock.now()
    }

    await on.over()
  }

  <div class="card stack centered">
    <Icon name={icons.eye_closed} class="emblem"/>
    <h2>"Rest your eyes"</h2>
    <p role="timer" class="countdown">"{@seconds / 60}:{(@seconds % 60).zero_pad(2)}"</p>
    <p class="muted">"Take the headset off, and look at something far away. {next} is next."</p>
    <button on.click={on.over()}>"Skip this break"</button>
  </div>
}
