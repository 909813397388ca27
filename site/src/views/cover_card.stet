// While there are clouds about, this lists the open beds in the order that they should be covered.
import icons { Icon }
import ../console
import ../rules/clock
import ../rules/cover { Step }
import ../rules/weather { Sky }
import ./send_menu { SendMenu }

table Outlook | label: Str   | tone: Literal {
  in_time     | "in time"    | "success"
  close       | "close call" | "warning"
  too_late    | "too late"   | "danger"
}

fn outlook_for(step: Step, sky: Sky) -> Outlook {
  :building(forecast) = sky else return :too_late
  if step.done_at <= forecast.earliest { return :in_time }
  if step.done_at < forecast.latest { :close } else { :too_late }
}

pub view CoverCard() {
  live sky = console.station.sky()
  live is_ordered = console.station.is_covering_all()
  live most_harm = console.cover_plan.map(step => step.trip.harm).max() else 1

  <section class="panel card-stack" id="cover" aria-label="Beds to cover">
    if @sky is :building(forecast) {
      <h2><Icon name={icons.cloud}/>"Clouds are building"</h2>
      <p class="forecast">
        "There's a " <strong>"{forecast.chance}% chance"</strong> " of rain, starting between "
        <strong>
          "{clock.time_text(forecast.earliest)} and {clock.time_text(forecast.latest)}"
        </strong> "."
      </p>
    } else {
      <h2><Icon name={icons.cloud_rain}/>"It's raining"</h2>
    }
    if console.cover_plan.is_empty() and console.is_exposed {
      <p class="alert warning">"Sheets are coming off, which will leave coffee in the open."</p>
    } else if console.cover_plan.is_empty() {
      <p class="all-covered">
        "All the coffee on the beds is covered. The sheets come off when the sky clears."
      </p>
    } else {
      <ol>
        for step in console.cover_plan key step.trip.bed {
          <Row step={step} most_harm={@most_harm} outlook={outlook_for(step, @sky)}/>
        }
      </ol>
    }
    if not @is_ordered and not console.cover_plan.is_empty() {
      <button class="primary" on.click={console.cover_all()}>"Cover in this order"</button>
      <small>
        "The order weighs likely harm against the walk, and its times assume that you give it now. "
        "Covered coffee hardly dries, and can't be turned."
      </small>
    } else if console.is_exposed {
      <button class="primary" on.click={console.cover_all()}>"Keep the sheets on"</button>
    } else if @sky is :building(_) {
      if not console.cover_plan.is_empty() {
        <p>"The order has been given. The clock runs slowly for as long as a bed is open."</p>
      }
      <button class="link" on.click={console.give(:uncover_all)}>"Call off the covering"</button>
    }
  </section>
}

view Row(step: Step, most_harm: Int, outlook: Outlook) {
  live trip = step.trip
  live lots = console.station.register.tags_on(@trip.bed).map(tag => tag.label()).join(", ")

  <li>
    <div>
      <span class="bed"><strong>"Bed {@trip.bed.label}"</strong> " " <small>{@lots}</small></span>
      <small class="trip">"Harm {@trip.harm} · {@trip.hand.label}, {@trip.meters} m"</small>
      <span class="harm" style.width="{100 * @trip.harm / max(1, most_harm)}%"></span>
    </div>
    <div class="when">
      <strong>{clock.time_text(step.done_at)}</strong> " "
      <small class={outlook.tone}>{outlook.label}</small>
    </div>
    <SendMenu
      job={:cover(@trip.bed)}
      text="Send"
      description="Send someone to bed {@trip.bed.label}"
    />
  </li>
}
