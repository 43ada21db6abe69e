// The center's log, newest first.
import router
import ../../src/entry { Topic }
import ../../src/logbook
import ./shell { Shell }
import ./timeline { Timeline }

view LogScreen(topic: Topic? = none, before: Text? = none) at "/log" in Shell {
  live shown = await Server.logbook.page(topic, before)

  <title>"Log"</title>
  <main class="flow reading">
    <header>
      <hgroup>
        <h1>"Log"</h1>
        <p>"Who did what, and when. Nothing here can be changed."</p>
      </hgroup>
      <div class="segmented" role="group" aria-label="Show">
        <button aria-pressed={topic is none} on.click={router.push("/log")}>"All"</button>
        for choice in Topic.all {
          <button aria-pressed={topic == choice} on.click={router.push("/log?topic={choice.name}")}>
            {label_for(choice)}
          </button>
        }
      </div>
    </header>
    if @shown.lines.is_empty() { <p class="empty">"Nothing has been logged yet."</p> }
    <Timeline lines={@shown.lines} links_tasks={true}/>
    <nav class="row" aria-label="Pages">
      if before is not none { <a href={address(topic, "")}>"Newest entries"</a> }
      if @shown.next is some(next) {
        <a href={address(topic, next)} class="end">"Older entries"</a>
      }
    </nav>
  </main>
}

fn address(topic: Topic?, before: Str) -> Href {
  if topic is some(chosen) {
    "/log?topic={chosen.name}&before={before}"
  } else {
    "/log?before={before}"
  }
}

table label_for(topic: Topic) -> Str {
  :staffing => "Staffing"
  :task     => "Task work"
  :chart    => "Chart changes"
  :names    => "Names"
}
