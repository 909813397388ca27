// The parts of a lot's panel that order a move, and follow one that's on order.
import ../console
import ../moving
import ../rules/trials { Tag }
import ../rules/yard { Plot }
import ./clicks { is_first_click }
import ./place_list { PlaceList }
import ./send_menu { SendMenu }

pub view MoveForm(tag: Tag) {
  <div class="move card-stack" id="move" role="group" aria-label="Where to move {tag.label()}">
    if moving.plot is some(plot) {
      <PlaceList
        name="New place"
        plot={plot}
        plots={moving.plots}
        on.choose={moving.choose_plot(value)}
      />
      <small>"Or pick a lit section on the map. A move counts as a turning."</small>
    } else {
      <p>
        "There's nowhere to move {tag.label()}. It needs another place of the same size, "
        if console.station.register.lot(tag).plot()?.bed.has_net == true {
          "under the net"
        } else {
          "in open sun"
        }
        ", that's neither taken nor held."
      </p>
    }
    <div class="row">
      if moving.plot is some(plot) {
        <button class="primary small" on.click={moving.order()}>
          "Move {tag.label()} to {plot.label()}"
        </button>
      }
      <button class="ghost small" on.click={moving.forget_choice()}>"Leave it here"</button>
    </div>
  </div>
}

pub view MoveOnOrder(tag: Tag, from: Plot, to: Plot) {
  <div class="move card-stack" id="move-on-order">
    <p>
      <strong>"Its move to {to.label()} is on order."</strong> " " {progress_text(tag, from, to)}
    </p>
    <div class="row">
      <SendMenu job={:move(tag)} text="Send" description="Send someone to move {tag.label()}"/>
      <button class="small" on.click={if is_first_click(event) { console.give(:cancel_move(tag)) }}>
        "Cancel the move"
      </button>
    </div>
  </div>
}

fn progress_text(tag: Tag, from: Plot, to: Plot) -> Text {
  station = console.station
  if station.is_over() { return "The season is over, so it won't be finished." }
  if station.crew.worker_on(:move(tag)) is some(worker) { return "{worker.hand.label} is on it." }
  bed = [from.bed, to.bed].first_where(it => station.covered.has(it))
    else return "It's waiting for a worker."
  "It's waiting for bed {bed.label} to be uncovered."
}
