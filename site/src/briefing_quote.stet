// A saved briefing, with who left it and when.
import ../../src/briefings { ShownBriefing }
import ./clock

pub view BriefingQuote(briefing: ShownBriefing) {
  <figure class="briefing">
    <blockquote class="written">{briefing.note}</blockquote>
    <figcaption>
      {briefing.author}
      if briefing.relief is some(relief) { " to {relief}" }
      ", {clock.day_and_time(briefing.at, clock.now)}"
    </figcaption>
  </figure>
}
