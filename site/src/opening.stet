// What's shown until a coordinator has opened the center.
import icons { Icon }
import ../../src/chart
import ./layout { Field }

pub view Opening(is_coordinator: Bool) {
  <div class="card stack opening">
    <Icon name={icons.radio_tower}/>
    <h1>"The center isn't open yet"</h1>
    if is_coordinator {
      <p class="muted">
        "The top post is never empty, so you'll hold it until a relief accepts it from you. You can draw the rest of the chart next."
      </p>
      <form on.submit={await Server.chart.open_center(form)}>
        <Field label="Title of the top post" name="title" value="Duty Officer" required/>
        <button class="primary">"Open the center"</button>
      </form>
    } else {
      <p class="muted">
        "A coordinator has to draw up the chart. It will appear here when they have."
      </p>
    }
  </div>
}
